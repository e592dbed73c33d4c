// Draws the route as a loop. Buses run right along the top, and back left along the bottom.
import extra/tui { Frame, Style }
import ./route { Route }

pub const height = 6

// The space between the edge of the frame and the nearest stop.
const margin = 6
const line_style = Style { dim: true }
const approved_style = Style { color: :cyan }

table Side | line_row: Int | name_row: Int {
  top      | 1             | 2
  bottom   | 4             | 3
}

// The stops are evenly spread, with the first half of them on the top.
data Layout { stops: Size, columns: Size }

fn Layout.top_stops(self) -> Size { @stops.ceil_div(2) }

// Returns the number of columns from one stop to the next.
fn Layout.pitch(self) -> F64 {
  F64(max(@columns - 1 - 2 * margin, 0)) / F64(max(@top_stops() - 1, 1))
}

fn Layout.place(self, stop: Size) -> (Side, Int) {
  is_on_top = stop < @top_stops()
  slot = if is_on_top { stop } else { 2 * @top_stops() - 1 - stop }
  column = (F64(margin) + F64(slot) * @pitch()).round().to_int_clamped(0, @columns)
  (if is_on_top { :top } else { :bottom }, column)
}

pub fn draw(edit frame: Frame, route: Route) {
  layout = Layout { stops: route.stops.size, columns: frame.columns }
  draw_road(edit frame)
  draw_stops(edit frame, route, layout)
}

fn draw_road(edit frame: Frame) {
  road = "─".repeat(max(frame.columns - 2, 0))
  frame.put(0, Side.top.line_row, "╭{road}╮", line_style)
  frame.put(0, Side.bottom.line_row, "╰{road}╯", line_style)
  for side in Side.all {
    frame.put(0, side.name_row, "│", line_style)
    frame.put(frame.columns - 1, side.name_row, "│", line_style)
  }
}

fn draw_stops(edit frame: Frame, route: Route, layout: Layout) {
  // Approved stops are drawn last, so that they show even where stops share a cell.
  for is_approved in [false, true] {
    style = if is_approved { approved_style } else { line_style }
    for position, stop in route.stops {
      if stop.is_approved != is_approved { continue }
      (side, column) = layout.place(position)
      frame.put(column, side.line_row, if is_approved { "◆" } else { "○" }, style)
      if stop_label(stop, layout) is some(label) {
        frame.put(column - tui.display_width(label) / 2, side.name_row, label, style)
      }
    }
  }
}

// Returns as much as there's room for: the stop's name, or else its id, or else nothing.
fn stop_label(stop: route.Stop, layout: Layout) -> Text? {
  room = (layout.pitch() - 1.0).to_int_clamped(0, 2 * margin - 2)
  if room >= 6 { return tui.truncate(stop.name, room) }
  if tui.display_width(stop.id) <= room { stop.id } else { none }
}
