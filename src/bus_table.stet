// The table of buses in running order, with each one's gap now and over the forecast.
import extra/term_ui as ui
import extra/tui { Run, Style }
import ./desk { Desk }
import ./display { gap_chart, gap_style, holding, marked, minutes, rounded, spacing_style, strong }
import ./outlook { Spacing }

table Column | title: Str        | width: ui.Length            | align: ui.Align {
  bus        | "Bus"             | :fixed(6)                   | :left
  place      | "Next stop"       | :fixed(12)                  | :left
  aboard     | "Aboard"          | :fixed(6)                   | :right
  leader     | "Behind"          | :fixed(6)                   | :right
  gap        | "Gap"             | :fixed(5)                   | :right
  chart      | "Next 30 minutes" | :fixed(display.chart_width) | :left
  status     | ""                | :fill                       | :left
}

table spacing_word(spacing: Spacing) -> Str {
  :bunched => "bunched"
  :close   => "close"
  :even    => ""
  :wide    => "long gap"
}

// Takes and returns the selected bus, as a position in the situation. If none is, the first row is.
pub fn show(desk: Desk, selected: Size?) -> Size? {
  order = desk.outlook.situation.running_order(desk.route())

  // Names often differ only at their ends, so they're never cut short.
  name_width = desk.outlook.situation.buses.map(bus => tui.display_width(bus.name)).max() else 0
  columns = Column.all.map(column => ui.TableColumn {
    title: column.title,
    width: if column is :bus | :leader and name_width > 6 {
      :fixed(name_width)
    } else {
      column.width
    },
    align: column.align,
  })

  selected_row = order.find_where(bus => selected == bus) else 0
  chosen_row = ui.table_list("buses", columns, order.size, selected_row, (row, position) => {
    column = Column.all[position]
    ui.styled_text(cell(desk, order[row], column), wraps: false, align: column.align)
  })

  order.get(chosen_row)
}

fn cell(desk: Desk, position: Size, column: Column) -> List<Run> {
  bus = desk.outlook.situation.buses[position]
  match column {
    :bus => [Run { text: bus.name, style: strong }]
    :place => [Run { text: desk.route().stops[desk.route().stop_after(bus.stop)].name }]
    :aboard => [Run { text: if bus.has_count { "{rounded(bus.aboard)}" } else { "?" } }]
    :leader => if bus.gap is some(gap) { [Run { text: gap.leader }] } else { [] }
    :gap => {
      gap = bus.gap else return []
      [Run { text: minutes(gap.seconds), style: gap_style(desk.outlook, position) }]
    }
    :chart => gap_chart(desk.outlook, desk.outlook.forecast, position)
    :status => [status(desk, position)]
  }
}

// Returns the one thing that the controller most needs to know about a bus.
fn status(desk: Desk, position: Size) -> Run {
  bus = desk.outlook.situation.buses[position]
  if bus.is_overdue(desk.route()) { return Run { text: "overdue", style: strong } }

  stops = desk.route().stops
  if desk.outlook.mark_for(position)?.hold is some(hold) {
    return Run { text: "CANCEL at {stops[hold.stop].name}?", style: marked }
  }

  if bus.open_hold() is some(hold) {
    if hold.is_cancelled() { return Run { text: "hold cancelled", style: holding } }
    if hold.stop == bus.stop {
      return Run { text: "held, leaves in {minutes(rounded(bus.leaves()))}", style: holding }
    }

    return Run { text: "will hold at {stops[hold.stop].name}", style: holding }
  }

  if desk.outlook.offer_for(position)?.hold is some(hold) {
    text = "HOLD {minutes(hold.seconds)} at {stops[hold.stop].name}?"
    return Run { text, style: Style { ..holding, bold: true } }
  }

  spacing = desk.outlook.present_spacing(position) else return Run { text: "" }
  if spacing is :close | :even and desk.outlook.first_bunching(position) is some(call) {
    text = "bunches in {rounded(call.arrives) / 60 + 1} min"
    return Run { text, style: spacing_style(:close) }
  }

  Run { text: spacing_word(spacing), style: spacing_style(spacing) }
}
