# Single-track timetable planner

A time and distance chart for planning a day on a single-track railway.
