// Shortens the names in a line, so that they leave room for everything else.
import unicode
import extra/tui

// Buses' names and trips' ids often differ only at their ends, so they keep this many characters
// there, in at most this many columns with the ellipsis.
const kept_characters = 4
const widest_ending = 1 + 2 * kept_characters

// No name is cut to less than this.
const least_width = 1 + kept_characters

// A part of a line. An `id` names a bus or a trip, and loses its start. A stop loses its end.
pub type Piece = words(Text) | id(Text) | stop(Text)

pub type Phrase = List<Piece>

// How wide a tab is depends on what comes before it.
fn Piece.whole(self) -> Text {
  match self {
    :words(text) | :id(text) | :stop(text) => text.replace("\t", " ")
  }
}

pub fn Piece.width(self) -> Size { tui.display_width(@whole()) }

// Returns the fewest columns that it can be shown in.
pub fn Piece.narrowest(self) -> Size { tui.display_width(@shortened(least_width)) }

// An id takes more than `columns` if its last four characters need it.
pub fn Piece.shortened(self, columns: Size) -> Text {
  match self {
    :words(_) => @whole()
    :id(_) => ending_of(@whole(), columns)
    :stop(_) => tui.truncate(@whole(), columns)
  }
}

fn ending_of(name: Str, columns: Size) -> Text {
  whole_width = tui.display_width(name)
  if whole_width <= columns { return name }

  var start = name.size, width = 1
  for kept, character in unicode.graphemes(name).list().reversed() {
    wider = width + tui.display_width(character)
    if wider > columns and (kept >= kept_characters or wider > widest_ending) { break }
    (start, width) = (start - character.size, wider)
  }

  if width < whole_width { "…{name[start..]}" } else { name }
}

// Returns the text of each piece, with the longest names shortened until all fit, if they can.
pub fn fit(pieces: [Piece], columns: Int) -> List<Text> {
  ranges = pieces.map(piece => (piece.narrowest(), piece.width()))
  var room = Size(max(columns, least_width))
  while room > least_width
      and ranges.sum(((least, most)) => min(max(room, least), most)) > columns {
    room -= 1
  }

  pieces.map(piece => piece.shortened(room))
}

pub fn fitted(phrase: Phrase, columns: Int) -> Text { fit(phrase, columns).join("") }
