// How times and gaps look, wherever they are on the screen.
import extra/tui { Style }
import ./outlook { Outlook, Spacing }
import ./visits { Time }

pub const muted = Style { dim: true }
pub const strong = Style { bold: true }

// The color of approved stops, and of holds.
pub const holding = Style { color: :cyan }

pub table spacing_style(spacing: Spacing) -> Style {
  :bunched => Style { color: :red }
  :close   => Style { color: :yellow }
  :even    => Style { color: :green }
  :wide    => Style { color: :magenta }
}

// Returns the color of the gap in front of a bus.
pub fn gap_style(outlook: Outlook, bus: Size) -> Style {
  call = outlook.next_call(bus) else return Style {}
  spacing_style(outlook.spacing(call.gap))
}

pub fn minutes(seconds: Int) -> Text { "{seconds / 60}:{(seconds % 60).zero_pad(2)}" }

pub fn clock(time: Time) -> Text {
  second = time.floor_mod(24 * 3600)
  "{(second / 3600).zero_pad(2)}:{(second / 60 % 60).zero_pad(2)}:{(second % 60).zero_pad(2)}"
}
