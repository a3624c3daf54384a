// Small railways for the tests.
import ./plan { Call, LoopLength, Plan, Station, TimeOfDay, Train }

// Stations A, B, C and so on, 10 km apart, with loops of these lengths.
pub fn route(loops: [LoopLength]) -> List<Station> {
  List.filled_by(loops.size, at => Station {
    name: "{Char(u8('A' + at))}",
    position: at * 10_000,
    loop_length: loops[at],
  })
}

// A 200 m train that takes ten minutes from each station to the next, and doesn't stop.
pub fn service(name: Str, origin: Size, destination: Size, start: TimeOfDay) -> Train {
  Train { name, origin, destination, start, length: 200, speed: 60, priority: 3, calls: [] }
}

pub fn stopping(
  base: Train,
  station: Size,
  minutes: plan.StopMinutes,
  in_loop: Bool = false,
) -> Train {
  var train = base
  train.calls.grow_to(station + 1, Call {})
  train.calls[station] = Call { minutes, in_loop }
  train
}

pub fn railway(loops: [LoopLength], trains: [Train]) -> Plan {
  Plan.new(
    route(loops),
    trains.map(train => {
      var calls = copy train.calls
      calls.grow_to(loops.size, Call {})
      Frozen.of(Train { ..train, calls })
    }),
  )
}
