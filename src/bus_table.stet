// The table of buses in running order, with each one's gap now and over the forecast.
import extra/term_ui as ui
import extra/tui { Run, Style }
import ./desk { Desk }
import ./display { gap_chart, gap_style, holding, marked, minutes, rounded, spacing_style, strong }
import ./names { Phrase, Piece }
import ./outlook { Spacing }

table Column | title: Str        | align: ui.Align {
  bus        | "Bus"             | :left
  place      | "Next stop"       | :left
  aboard     | "Aboard"          | :right
  leader     | "Behind"          | :right
  gap        | "Gap"             | :right
  chart      | "Next 30 minutes" | :left
  status     | ""                | :left
}

const aboard_width = 6
const gap_width = 5

// What no name changes. There's a space after each column, and the last one is for the scrollbar.
const fixed_width = aboard_width + gap_width + display.chart_width + Column.all.size

// The widths that depend on the names. There are two columns of buses' names.
data Widths { name: Size, place: Size, status: Size }

// The widths in 80 columns, while no name is long.
const usual = Widths { name: 6, place: 12, status: 23 }

fn Widths.of(self, column: Column) -> ui.Length {
  match column {
    :bus | :leader => :fixed(@name)
    :place => :fixed(@place)
    :aboard => :fixed(aboard_width)
    :gap => :fixed(gap_width)
    :chart => :fixed(display.chart_width)
    :status => :fill
  }
}

// How wide a column's cells are if their names are cut as short as they can be, and if they're
// whole.
data Need { shortened: Size, whole: Size }

fn Need.of(cells: [Phrase]) -> Need {
  Need {
    shortened: cells.map(phrase => Size(phrase.sum(piece => piece.narrowest()))).max() else 0,
    whole: cells.map(phrase => Size(phrase.sum(piece => piece.width()))).max() else 0,
  }
}

data Status { phrase: Phrase, style: Style }

fn Status.new(text: Str, style: Style = Style {}) -> Status {
  Status { phrase: [:words(text)], style }
}

table spacing_word(spacing: Spacing) -> Str {
  :bunched => "bunched"
  :close   => "close"
  :even    => ""
  :wide    => "long gap"
}

// Takes and returns the selected bus, as a position in the situation. If none is, the first row is.
pub fn show(desk: Desk, selected: Size?) -> Size? {
  order = desk.outlook.situation.running_order(desk.route())
  var chosen_row = order.find_where(bus => selected == bus) else 0
  ui.with_size((width, _) => {
    widths = widths_in(width, desk)
    columns = Column.all.map(column => {
      ui.TableColumn { title: column.title, width: widths.of(column), align: column.align }
    })

    chosen_row = ui.table_list("buses", columns, order.size, chosen_row, (row, position) => {
      column = Column.all[position]
      ui.styled_text(cell(desk, order[row], column, widths), wraps: false, align: column.align)
    })
  })

  order.get(chosen_row)
}

fn widths_in(columns: Int, desk: Desk) -> Widths {
  buses = desk.outlook.situation.buses
  ids = buses.map(bus => Piece.id(bus.name))
    + buses.filter_map(bus => Piece.id(try bus.gap?.leader))
  bus_names = Need.of(ids.map(id => [id]))
  statuses = Need.of(List.filled_by(buses.size, position => status(desk, position).phrase))

  room = columns - fixed_width
  name = name_width(room, bus_names, statuses)
  beside_names = room - 2 * name
  place = place_width(beside_names, bus_names, statuses)
  Widths { name, place, status: max(beside_names - place, 0) }
}

// The buses' names grow into the room that the statuses don't need, and always keep their ends.
fn name_width(room: Int, bus_names: Need, statuses: Need) -> Size {
  spare = room - usual.place - min(statuses.whole, usual.status)
  least = max(bus_names.shortened, usual.name)
  max(min(bus_names.whole, spare / 2), least)
}

// The next stop shares `room` with the status. It gives way if the status wouldn't fit, but only by
// as much as the ends of the buses' names have taken beyond their usual width.
fn place_width(room: Int, bus_names: Need, statuses: Need) -> Size {
  shortfall = usual.place + statuses.shortened - room
  taken_by_names = 2 * max(bus_names.shortened - usual.name, 0)
  usual.place - shortfall.clamp(0, taken_by_names)
}

fn cell(desk: Desk, position: Size, column: Column, widths: Widths) -> List<Run> {
  bus = desk.outlook.situation.buses[position]
  match column {
    :bus => [Run { text: Piece.id(bus.name).shortened(widths.name), style: strong }]
    :place => [Run { text: desk.stop_name(desk.route().stop_after(bus.stop)) }]
    :aboard => [Run { text: if bus.has_count { "{rounded(bus.aboard)}" } else { "?" } }]
    :leader => {
      gap = bus.gap else return []
      [Run { text: Piece.id(gap.leader).shortened(widths.name) }]
    }
    :gap => {
      gap = bus.gap else return []
      [Run { text: minutes(gap.seconds), style: gap_style(desk.outlook, position) }]
    }
    :chart => gap_chart(desk.outlook, desk.outlook.forecast, position)
    :status => {
      Status { phrase, style } = status(desk, position)
      [Run { text: names.fitted(phrase, widths.status), style }]
    }
  }
}

// Returns the one thing that the controller most needs to know about a bus.
fn status(desk: Desk, position: Size) -> Status {
  bus = desk.outlook.situation.buses[position]
  if bus.is_overdue(desk.route()) { return Status("overdue", strong) }

  if desk.outlook.mark_for(position)?.hold is some(hold) {
    place = Piece.stop(desk.stop_name(hold.stop))
    return Status { phrase: [:words("CANCEL at "), place, :words("?")], style: marked }
  }

  if bus.open_hold() is some(hold) {
    if hold.is_cancelled() { return Status("hold cancelled", holding) }
    if hold.stop == bus.stop {
      return Status("held, leaves in {minutes(rounded(bus.leaves()))}", holding)
    }

    return Status {
      phrase: [:words("will hold at "), :stop(desk.stop_name(hold.stop))],
      style: holding,
    }
  }

  if desk.outlook.offer_for(position)?.hold is some(hold) {
    place = Piece.stop(desk.stop_name(hold.stop))
    phrase: Phrase = [:words("HOLD {minutes(hold.seconds)} at "), place, :words("?")]
    return Status { phrase, style: Style { ..holding, bold: true } }
  }

  spacing = desk.outlook.present_spacing(position) else return Status("")
  if spacing is :close | :even and desk.outlook.first_bunching(position) is some(call) {
    return Status("bunches in {rounded(call.arrives) / 60 + 1} min", spacing_style(:close))
  }

  Status(spacing_word(spacing), spacing_style(spacing))
}
