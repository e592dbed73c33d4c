test "an id keeps its end, and its last four characters however narrow its room" {
  expect Piece.id("MTA NYCT_7582").shortened(13) == "MTA NYCT_7582"
  expect Piece.id("MTA NYCT_7582").shortened(12) == "…A NYCT_7582"
  expect Piece.id("MTA NYCT_7582").shortened(each(0, 5)) == "…7582"
  expect Piece.id("都営バス渋谷").shortened(each(5, 10)) == "…バス渋谷"
  expect Piece.id("バス渋谷").shortened(5) == "バス渋谷"
}

test "the longest name in a line is shortened first, and none is if all fit" {
  phrase: Phrase = [:id("FLEET-0001"), :words(" at "), :stop("Avenue of the Americas")]
  expect fitted(phrase, 36) == "FLEET-0001 at Avenue of the Americas"
  expect fitted(phrase, 24) == "FLEET-0001 at Avenue of…"
  expect fitted(phrase, 20) == "…ET-0001 at Avenue …"
}

test "any two names fit in 18 columns, or in as many more as there are" (
  bus: Text,
  stop: Text,
  spare: u8,
) {
  columns = 18 + Int(spare) % 40
  expect tui.display_width(fitted([:id(bus), :words(" at "), :stop(stop)], columns)) <= columns
}
