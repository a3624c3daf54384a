// Which minutes and stations fall in which cells of the chart.
import ./journey { Minute, Span, Track }
import ./plan { Station, is_in_order }

pub type Extent = Size where it >= 1
pub type Scale = Int where 1 <= it <= 60  // minutes to a column

pub data Viewport {
  columns: Extent,
  rows: Extent,
  start: Minute,
  scale: Scale,
  // A station that's scrolled out of sight has a row outside 0..rows.
  station_rows: List<Int>,
}

// The stations go down the chart in order, with at least one row for each stretch.
pub spec fn has_row_for_each_stretch(station_rows: [Int]) -> Bool {
  every at in 1..station_rows.size { station_rows[at - 1] + 2 <= station_rows[at] }
}

// Stations are spaced by distance, but always have a row between them to show the stretch. If that
// doesn't fit, the chart scrolls to keep station `focus` in the middle.
pub fn station_rows(stations: [Station], rows: Extent, focus: Size) -> List<Int> {
  proved require stations.size >= 2 and is_in_order(stations)
  claim result.size == stations.size and has_row_for_each_stretch(result)
  claim if focus < stations.size { 0 <= result[focus] < rows }

  needed = 2 * stations.size - 1
  if needed > rows {
    top = (2 * focus - rows / 2).clamp(0, needed - rows)
    return List.filled_by(stations.size, at => 2 * at - top)
  }

  origin = stations[0].position
  length = stations[stations.size - 1].position - origin
  List.filled_by(stations.size, at => {
    2 * at + ((rows - needed) * (stations[at].position - origin) + length / 2) / length
  })
}

pub fn Viewport.column(self, minute: Minute) -> Int { (minute - @start).floor_div(@scale) }

// A block of cells. The right column and the bottom row are part of it.
pub data Area { left: Int, right: Int, top: Int, bottom: Int }

pub fn Area.middle(self) -> (Int, Int) {
  claim if @left <= @right { @left <= result.0 <= @right }
  claim if @top <= @bottom { @top <= result.1 <= @bottom }

  ((@left + @right) / 2, (@top + @bottom) / 2)
}

pub type Direction = earlier | later | above | below

// Where to highlight something. If it's out of sight, that's at the edge, and `beyond` says which.
pub data Marker { area: Area, beyond: Direction? }

pub fn Viewport.marker(self, track: Track, span: Span) -> Marker {
  require span.first <= span.last
  proved require has_row_for_each_stretch(@station_rows)

  // However short it is, and wherever the chart is scrolled to, it gets a cell on the screen.
  claim 0 <= result.area.left <= result.area.right < @columns
  claim 0 <= result.area.top <= result.area.bottom < @rows

  // Each of its minutes that the chart shows is inside the highlight.
  claim every minute: Minute {
    if span.has(minute) and @start <= minute < @start + @columns * @scale {
      result.area.left <= @column(minute) <= result.area.right
    }
  }

  // It's on just the columns of its minutes and the rows of its track, as far as those are in
  // sight.
  claim every column in 0..@columns {
    if not (@is_earlier(span) or @is_later(span)) {
      (result.area.left <= column <= result.area.right) == @is_column_of(span, column)
    }
  }

  claim every row in 0..@rows {
    if not (@is_above(track) or @is_below(track)) {
      (result.area.top <= row <= result.area.bottom) == @is_row_of(track, row)
    }
  }

  // What's out of sight is marked at the edge that it's beyond.
  claim if @is_earlier(span) { result.area.right == 0 }
  claim if @is_later(span) { result.area.left == @columns - 1 }
  claim if @is_above(track) { result.area.bottom == 0 }
  claim if @is_below(track) { result.area.top == @rows - 1 }

  // An arrow points the way to scroll, in time first. There's none for what's in sight.
  claim match result.beyond {
    some(:earlier) => @is_earlier(span)
    some(:later) => @is_later(span)
    some(:above) => @is_above(track) and not (@is_earlier(span) or @is_later(span))
    some(:below) => @is_below(track) and not (@is_earlier(span) or @is_later(span))
    none => not (@is_earlier(span) or @is_later(span) or @is_above(track) or @is_below(track))
  }

  (left, right) = (@column(span.first), @column(span.last))
  (top, bottom) = @rows_of(track)
  prove @is_row_of(track, top) and @is_row_of(track, bottom)
  Marker {
    area: Area {
      left: left.clamp(0, @columns - 1),
      right: right.clamp(0, @columns - 1),
      top: top.clamp(0, @rows - 1),
      bottom: bottom.clamp(0, @rows - 1),
    },
    beyond: if right < 0 {
      :earlier
    } else if left >= @columns {
      :later
    } else if bottom < 0 {
      :above
    } else if top >= @rows {
      :below
    } else {
      none
    },
  }
}

// The cells that get a sign, by column and row. Each is an arrow, or none for what's in sight.
pub fn signs(markers: [Marker]) -> Map<(Int, Int), Direction?> {
  // Each marker has a sign. It's the marker's own, unless it shares its cell with another.
  claim every marker in markers { has_sign(result, marker) }
  claim every cell, beyond in result {
    any marker in markers { marker.area.middle() == cell and marker.beyond == beyond }
  }

  var found = Map<(Int, Int), Direction?>()
  for marker in markers {
    cell = marker.area.middle()
    if marker.beyond is none or not found.has(cell) { found[cell] = marker.beyond }
  }

  found
}

// What's in sight never loses its cell to an arrow.
pub spec fn has_sign(signs: Map<(Int, Int), Direction?>, marker: Marker) -> Bool {
  signs.get(marker.area.middle()) is some(beyond) and (beyond is none or marker.beyond is not none)
}

fn Viewport.rows_of(self, track: Track) -> (Int, Int) {
  row = @station_rows[track.station()]
  :stretch(station) = track else return (row, row)
  (row + 1, max(row + 1, @station_rows[station + 1] - 1))
}

// The column shows at least one of the span's minutes.
pub spec fn Viewport.is_column_of(self, span: Span, column: Int) -> Bool {
  span.first < @start + (column + 1) * @scale and @start + column * @scale <= span.last
}

// A station's tracks are on its own row, and a stretch is on the rows between its two stations'.
pub spec fn Viewport.is_row_of(self, track: Track, row: Int) -> Bool {
  match track {
    :main_line(at) | :passing_loop(at) => at < @station_rows.size and row == @station_rows[at]
    :stretch(at) => at + 1 < @station_rows.size and @station_rows[at] < row < @station_rows[at + 1]
  }
}

pub spec fn Viewport.is_earlier(self, span: Span) -> Bool { span.last < @start }

pub spec fn Viewport.is_later(self, span: Span) -> Bool { span.first >= @start + @columns * @scale }

pub spec fn Viewport.is_above(self, track: Track) -> Bool {
  every row: Int {
    if @is_row_of(track, row) { row < 0 }
  }
}

pub spec fn Viewport.is_below(self, track: Track) -> Bool {
  every row: Int {
    if @is_row_of(track, row) { row >= @rows }
  }
}
