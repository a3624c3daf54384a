// An invented railway to start from: the Skerrow Valley line.
import ./plan { Plan, Station }

const stations: List<Station> = [
  Station { name: "Port Ellery", position: 0, loop_length: 800 },
  Station { name: "Marram", position: 13_000, loop_length: 400 },
  Station { name: "Otterby", position: 27_500, loop_length: 750 },
  Station { name: "Fell Halt", position: 37_000, loop_length: 0 },
  Station { name: "Skerrow", position: 46_000, loop_length: 450 },
  Station { name: "Tarn Cross", position: 60_500, loop_length: 700 },
  Station { name: "Highmoor", position: 74_000, loop_length: 800 },
]

pub fn railway() -> Plan {
  Plan.new(stations, []) catch _ { panic("the sample is a valid plan") }
}
