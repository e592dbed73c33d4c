// Draws the route as a loop. Buses run right along the top, and back left along the bottom.
import extra/tui { Frame, Style }
import ./display { holding, muted }
import ./names { Piece }
import ./route { Route }

pub const height = 6

// The space between the edge of the frame and the nearest stop.
const margin = 6

// A stop's name is cut to the room between stops, within these widths.
const shortest_name = 7
const longest_name = 2 * margin - 2

table Side | bus_row: Int | line_row: Int | name_row: Int | arrow: Str {
  top      | 0            | 1             | 2             | "►"
  bottom   | 5            | 4             | 3             | "◄"
}

// A bus to draw. `progress` is how far it is around the loop, in stops.
pub data Marker { name: Text, progress: F64, style: Style, is_selected: Bool = false }

// The stops are evenly spread, with the first half of them on the top.
data Layout { stops: Size, columns: Size }

fn Layout.top_stops(self) -> Size { @stops.ceil_div(2) }

// Returns the number of columns from one stop to the next.
fn Layout.pitch(self) -> F64 {
  F64(max(@columns - 1 - 2 * margin, 0)) / F64(max(@top_stops() - 1, 1))
}

// Returns the side and the column of a point that's this many stops around the loop.
fn Layout.place(self, progress: F64) -> (Side, Int) {
  // The last half of the last run is drawn before the first stop.
  along = if progress >= F64(@stops) - 0.5 { progress - F64(@stops) } else { progress }
  is_on_top = along < F64(@top_stops()) - 0.5
  slot = if is_on_top { along } else { F64(2 * @top_stops() - 1) - along }
  column = (F64(margin) + slot * @pitch()).round().to_int_clamped(0, max(@columns - 1, 0))
  (if is_on_top { :top } else { :bottom }, column)
}

// The markers come in running order, with the leading bus first.
pub fn draw(edit frame: Frame, route: Route, markers: [Marker]) {
  layout = Layout { stops: route.stops.size, columns: frame.columns }
  draw_road(edit frame)
  draw_stops(edit frame, route, layout)
  draw_names(edit frame, route, layout)
  for side in Side.all { draw_buses(edit frame, markers, layout, side) }
}

fn draw_road(edit frame: Frame) {
  road = "─".repeat(max(frame.columns - 2, 0))
  frame.put(0, Side.top.line_row, "╭{road}╮", muted)
  frame.put(0, Side.bottom.line_row, "╰{road}╯", muted)
  for side in Side.all {
    frame.put(0, side.name_row, "│", muted)
    frame.put(frame.columns - 1, side.name_row, "│", muted)
  }
}

fn draw_stops(edit frame: Frame, route: Route, layout: Layout) {
  // Approved stops are drawn last, so that they show even where stops share a cell.
  for is_approved in [false, true] {
    style = if is_approved { holding } else { muted }
    for position, stop in route.stops {
      if stop.is_approved != is_approved { continue }
      (side, column) = layout.place(F64(position))
      frame.put(column, side.line_row, if is_approved { "◆" } else { "○" }, style)
    }
  }
}

// On a crowded diagram, only the names that fit are shown, and approved stops get theirs first.
fn draw_names(edit frame: Frame, route: Route, layout: Layout) {
  room = (layout.pitch() - 1.0).to_int_clamped(shortest_name, longest_name)
  var taken = List<(Side, Int, Int)>()
  for is_approved in [true, false] {
    for position, stop in route.stops {
      if stop.is_approved != is_approved { continue }
      (side, column) = layout.place(F64(position))
      name = tui.truncate(stop.name, room)
      start = column - tui.display_width(name) / 2
      end = start + tui.display_width(name)
      if taken.any(((other, from, to)) => other == side and start <= to and from <= end) {
        continue
      }

      taken.push((side, start, end))
      frame.put(start, side.name_row, name, if is_approved { holding } else { muted })
    }
  }
}

fn draw_buses(edit frame: Frame, markers: [Marker], layout: Layout, side: Side) {
  // A stable sort then leaves buses that share a cell in their order along the road.
  left_to_right = if side is :top { markers.reversed() } else { copy markers }
  placed = left_to_right
    .filter(marker => layout.place(marker.progress).0 == side)
    .map(marker => (layout.place(marker.progress).1, marker))
    .sorted_by(((column, _)) => column)

  // There's a space between each two names.
  labels =
    names.fit(placed.map(((_, marker)) => Piece.id(marker.name)), frame.columns + 1 - placed.size)
  spans = List.filled_by(placed.size, i => (placed[i].0, Int(tui.display_width(labels[i]))))
  starts = spread_out(spans, frame.columns)
  for position, (column, marker) in placed {
    frame.put(column, side.line_row, side.arrow, Style { ..marker.style, bold: true })
    name_style = Style { ..marker.style, reverse: marker.is_selected }
    frame.put(starts[position], side.bus_row, labels[position], name_style)
  }
}

// Takes each label's center and width, from left to right, and returns where each should start so
// that none overlaps another. If there are too many for the row, the first ones fall off it.
fn spread_out(labels: [(Int, Int)], columns: Int) -> List<Int> {
  var starts = List<Int>(), free_from = 0
  for (center, width) in labels {
    start = max(center - width / 2, free_from)
    starts.push(start)
    free_from = start + width + 1
  }

  var free_until = columns
  for position, (_, width) in reverse labels {
    starts[position] = min(starts[position], free_until - width)
    free_until = starts[position] - 1
  }

  starts
}
