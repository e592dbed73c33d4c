// The table of buses in running order, with each one's gap now and over the forecast.
import extra/term_ui as ui
import extra/tui { Run, Style }
import ./desk { Desk }
import ./display { gap_chart, gap_style, holding, marked, minutes, rounded, spacing_style, strong }
import ./names { Phrase, Piece }
import ./outlook { Spacing }

// These are the widths while no name is long. The status has the rest, which is 23 of 80 columns.
table Column | title: Str        | width: Size         | align: ui.Align {
  bus        | "Bus"             | 6                   | :left
  place      | "Next stop"       | 12                  | :left
  aboard     | "Aboard"          | 6                   | :right
  leader     | "Behind"          | 6                   | :right
  gap        | "Gap"             | 5                   | :right
  chart      | "Next 30 minutes" | display.chart_width | :left
  status     | ""                | 23                  | :left
}

data Widths { name: Size, place: Size, status: Size }

fn Widths.of(self, column: Column) -> ui.Length {
  match column {
    :bus | :leader => :fixed(@name)
    :place => :fixed(@place)
    :status => :fill
    else => :fixed(column.width)
  }
}

data Status { phrase: Phrase, style: Style }

fn Status.new(text: Str, style: Style = Style {}) -> Status {
  Status { phrase: [:words(text)], style }
}

table spacing_word(spacing: Spacing) -> Str {
  :bunched => "bunched"
  :close   => "close"
  :even    => ""
  :wide    => "long gap"
}

// Takes and returns the selected bus, as a position in the situation. If none is, the first row is.
pub fn show(desk: Desk, selected: Size?) -> Size? {
  order = desk.outlook.situation.running_order(desk.route())
  var chosen_row = order.find_where(bus => selected == bus) else 0
  ui.with_size((width, _) => {
    widths = widths_in(width, desk)
    columns = Column.all.map(column => {
      ui.TableColumn { title: column.title, width: widths.of(column), align: column.align }
    })

    chosen_row = ui.table_list("buses", columns, order.size, chosen_row, (row, position) => {
      column = Column.all[position]
      ui.styled_text(cell(desk, order[row], column, widths), wraps: false, align: column.align)
    })
  })

  order.get(chosen_row)
}

// The two columns of buses' names grow into the room that the statuses don't need. If even their
// last four characters take more than that, the next stop gives way.
fn widths_in(columns: Int, desk: Desk) -> Widths {
  buses = desk.outlook.situation.buses
  ids = buses.map(bus => Piece.id(bus.name))
    + buses.filter_map(bus => Piece.id(try bus.gap?.leader))
  least = max(ids.map(id => id.narrowest()).max() else 0, Column.bus.width)
  most = ids.map(id => id.width()).max() else 0

  phrases = List.filled_by(buses.size, position => status(desk, position).phrase)
  needed = phrases.map(phrase => phrase.sum(piece => piece.narrowest())).max() else 0
  wanted = phrases.map(phrase => phrase.sum(piece => piece.width())).max() else 0

  // There's a space after each column, and the last one is for the scrollbar.
  room = columns - Column.all.size - (Column.aboard.width + Column.gap.width + Column.chart.width)
  for_names = room - Column.place.width - min(wanted, Column.status.width)
  name = max(min(most, for_names / 2), least)
  shortfall = 2 * name + Column.place.width + needed - room
  place = Column.place.width - shortfall.clamp(0, 2 * (least - Column.bus.width))
  Widths { name, place, status: max(room - 2 * name - place, 0) }
}

fn cell(desk: Desk, position: Size, column: Column, widths: Widths) -> List<Run> {
  bus = desk.outlook.situation.buses[position]
  match column {
    :bus => [Run { text: Piece.id(bus.name).shortened(widths.name), style: strong }]
    :place => [Run { text: desk.stop_name(desk.route().stop_after(bus.stop)) }]
    :aboard => [Run { text: if bus.has_count { "{rounded(bus.aboard)}" } else { "?" } }]
    :leader => {
      gap = bus.gap else return []
      [Run { text: Piece.id(gap.leader).shortened(widths.name) }]
    }
    :gap => {
      gap = bus.gap else return []
      [Run { text: minutes(gap.seconds), style: gap_style(desk.outlook, position) }]
    }
    :chart => gap_chart(desk.outlook, desk.outlook.forecast, position)
    :status => {
      Status { phrase, style } = status(desk, position)
      [Run { text: names.fitted(phrase, widths.status), style }]
    }
  }
}

// Returns the one thing that the controller most needs to know about a bus.
fn status(desk: Desk, position: Size) -> Status {
  bus = desk.outlook.situation.buses[position]
  if bus.is_overdue(desk.route()) { return Status("overdue", strong) }

  if desk.outlook.mark_for(position)?.hold is some(hold) {
    place = Piece.stop(desk.stop_name(hold.stop))
    return Status { phrase: [:words("CANCEL at "), place, :words("?")], style: marked }
  }

  if bus.open_hold() is some(hold) {
    if hold.is_cancelled() { return Status("hold cancelled", holding) }
    if hold.stop == bus.stop {
      return Status("held, leaves in {minutes(rounded(bus.leaves()))}", holding)
    }

    return Status {
      phrase: [:words("will hold at "), :stop(desk.stop_name(hold.stop))],
      style: holding,
    }
  }

  if desk.outlook.offer_for(position)?.hold is some(hold) {
    place = Piece.stop(desk.stop_name(hold.stop))
    phrase: Phrase = [:words("HOLD {minutes(hold.seconds)} at "), place, :words("?")]
    return Status { phrase, style: Style { ..holding, bold: true } }
  }

  spacing = desk.outlook.present_spacing(position) else return Status("")
  if spacing is :close | :even and desk.outlook.first_bunching(position) is some(call) {
    return Status("bunches in {rounded(call.arrives) / 60 + 1} min", spacing_style(:close))
  }

  Status(spacing_word(spacing), spacing_style(spacing))
}
