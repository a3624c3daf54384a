// Which minutes and stations fall in which cells of the chart.
import ./journey { Minute, Span, Track }
import ./plan { Station }

pub type Extent = Size where it >= 1
pub type Scale = Int where 1 <= it <= 60  // minutes to a column

pub data Viewport {
  columns: Extent,
  rows: Extent,
  start: Minute,
  scale: Scale,
  // A station that's scrolled out of sight has a row outside 0..rows.
  station_rows: List<Int>,
}

// Stations are spaced by distance, but always have a row between them to show the stretch. If that
// doesn't fit, the chart scrolls to keep station `focus` in the middle.
pub fn station_rows(stations: [Station], rows: Extent, focus: Size) -> List<Int> {
  needed = 2 * stations.size - 1
  if needed > rows {
    top = (2 * focus - rows / 2).clamp(0, needed - rows)
    return List.filled_by(stations.size, at => 2 * at - top)
  }

  origin = stations[0].position
  length = stations[stations.size - 1].position - origin
  List.filled_by(stations.size, at => {
    2 * at + ((rows - needed) * (stations[at].position - origin) + length / 2) / length
  })
}

pub fn Viewport.column(self, minute: Minute) -> Int { (minute - @start).floor_div(@scale) }

// A block of cells. The right column and the bottom row are part of it.
pub data Area { left: Int, right: Int, top: Int, bottom: Int }

pub type Direction = earlier | later | above | below

// Where to highlight something. If it's out of sight, that's at the edge, and `beyond` says which.
pub data Marker { area: Area, beyond: Direction? }

pub fn Viewport.marker(self, track: Track, span: Span) -> Marker {
  require span.first <= span.last

  // However short it is, and wherever the chart is scrolled to, it gets a cell on the screen.
  claim 0 <= result.area.left <= result.area.right < @columns
  claim 0 <= result.area.top <= result.area.bottom < @rows

  // Each of its minutes that the chart shows is inside the highlight.
  claim every minute: Minute {
    if span.has(minute) and @start <= minute < @start + @columns * @scale {
      result.area.left <= @column(minute) <= result.area.right
    }
  }

  (left, right) = (@column(span.first), @column(span.last))
  (top, bottom) = @rows_of(track)
  Marker {
    area: Area {
      left: left.clamp(0, @columns - 1),
      right: right.clamp(0, @columns - 1),
      top: top.clamp(0, @rows - 1),
      bottom: bottom.clamp(0, @rows - 1),
    },
    beyond: if right < 0 {
      :earlier
    } else if left >= @columns {
      :later
    } else if bottom < 0 {
      :above
    } else if top >= @rows {
      :below
    } else {
      none
    },
  }
}

fn Viewport.rows_of(self, track: Track) -> (Int, Int) {
  row = @station_rows[track.station()]
  :stretch(station) = track else return (row, row)
  (row + 1, max(row + 1, @station_rows[station + 1] - 1))
}
