import ./fixtures { route }

const three_stations = Viewport {
  columns: 10,
  rows: 7,
  start: 600,
  scale: 30,
  station_rows: [0, 3, 6],
}

test "stations are spaced by distance, and close ones keep a row between them" {
  var stations = route([0, 0, 0, 0])
  expect station_rows(stations, 13, 0) == [0, 4, 8, 12]
  stations[1].position = 1
  expect station_rows(stations, 13, 0) == [0, 2, 8, 12]
}

test "the station in focus is always in sight" {
  (rows, focus) = (each(1..14), each(0..6))
  expect 0 <= station_rows(route([0; 6]), rows, focus)[focus] < rows
}

test "one minute is marked when a column is half an hour" {
  expect three_stations.marker(:stretch(1), Span { first: 671, last: 671 })
    == Marker { area: Area { left: 2, right: 2, top: 4, bottom: 5 }, beyond: none }
}

test "what's out of sight is marked at the nearest edge" {
  expect three_stations.marker(:main_line(1), Span { first: 0, last: 599 })
    == Marker { area: Area { left: 0, right: 0, top: 3, bottom: 3 }, beyond: :earlier }
  expect three_stations.marker(:main_line(1), Span { first: 900, last: 900 }).beyond == :later

  scrolled = Viewport { ..three_stations, rows: 1, station_rows: [-2, 0, 2] }
  expect scrolled.marker(:stretch(0), Span { first: 600, last: 600 }).beyond == :above
  expect scrolled.marker(:stretch(1), Span { first: 600, last: 600 }).beyond == :below
}
