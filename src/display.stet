// How times, gaps and names look, wherever they are on the screen.
import extra/term_ui as ui
import extra/tui { Run, Style }
import ./forecast { Forecast, horizon }
import ./names { Phrase }
import ./outlook { Outlook, Spacing }
import ./visits { Time }

pub const muted = Style { dim: true }
pub const strong = Style { bold: true }

// The color of approved stops, and of holds.
pub const holding = Style { color: :cyan }

// Advice to cancel a hold.
pub const marked = Style { color: :yellow, bold: true }

// A gap's chart has a cell for every two minutes of the forecast.
pub const chart_width = 15
const bars: [Str; 7] = ["▁", "▂", "▃", "▄", "▅", "▆", "▇"]

pub table spacing_style(spacing: Spacing) -> Style {
  :bunched => Style { color: :red }
  :close   => Style { color: :yellow }
  :even    => Style { color: :green }
  :wide    => Style { color: :magenta }
}

// Shows one line, with its names shortened to fit.
pub fn line(phrase: Phrase, style: Style = Style {}) {
  ui.with_size(height: :fixed(1), children: (columns, _) => {
    ui.label(names.fitted(phrase, columns), style: style)
  })
}

// Returns the color of the gap in front of a bus.
pub fn gap_style(outlook: Outlook, bus: Size) -> Style {
  spacing_style(outlook.present_spacing(bus) else return Style {})
}

// Charts one bus's gap from now to the horizon. A bar is half height at the usual gap. Buses in
// a bunch take turns in front, so their bars go up and down, but stay red.
pub fn gap_chart(outlook: Outlook, ahead: Forecast, bus: Size) -> List<Run> {
  calls = ahead.calls_of(bus)
  last = calls.last() else return []
  List.filled_by(chart_width, cell => {
    time = horizon * F64(cell) / F64(chart_width)
    call = calls.first_where(next => next.arrives >= time) else last
    bar = bars[(3.5 * call.gap / outlook.usual_gap).to_int_clamped(0, bars.size - 1)]
    Run { text: bar, style: spacing_style(outlook.spacing_at(ahead, call)) }
  })
}

pub fn rounded(amount: F64) -> Int {
  amount.round().to_int() else panic("a route's numbers are bounded")
}

pub fn minutes(seconds: Int) -> Text { "{seconds / 60}:{(seconds % 60).zero_pad(2)}" }

pub fn clock(time: Time) -> Text {
  second = time.floor_mod(24 * 3600)
  "{(second / 3600).zero_pad(2)}:{(second / 60 % 60).zero_pad(2)}:{(second % 60).zero_pad(2)}"
}
