fn drawn(columns: Int, buses: [(Str, F64)] = []) -> List<Text> {
  var frame = Frame.new((columns, height))
  markers = buses.map(((name, progress)) => Marker { name, progress, style: muted })
  draw(edit frame, route.built_in(), markers)
  frame.text().lines().map(line => "{line.trim_end()}")
}

test "the stops run clockwise, and the approved ones stand out" {
  expect drawn(80)[1..5] == [
    "╭─────○─────────○────────○─────────◆────────○─────────○────────○─────────◆─────╮",
    "│   Depot     Mill   Elm Park   School   Library   Market  Town Ha…   Station  │",
    "│   Green   Oak Road  College  Hospital   Docks     Ferry    Quay     Bridge   │",
    "╰─────◆─────────○────────◆─────────○────────○─────────◆────────○─────────○─────╯",
  ]
}

test "a narrow diagram names the approved stops, and what others fit" {
  expect drawn(40)[2].trim_chars(" ") == "│   Depot      School Market  Station  │"
}

test "a diagram of any width can be drawn" (columns: u8) { _ = drawn(Int(columns)) }

test "buses in a bunch keep their order, and their names stay apart" {
  lines = drawn(80, [("104", 12.5), ("103", 12.5), ("102", 3.1), ("101", 3.0)])
  expect lines[0].trim() == "101 102" and lines[1].contains("─►►─")
  expect lines[5].trim() == "104 103" and lines[4].contains("─◄─")
}

test "a bus is on the screen wherever it is" (hundredths: u16, columns: u8) {
  text = drawn(20 + Int(columns), [("101", F64(hundredths % 1600) / 100.0)]).join("")
  expect text.count("101") == 1 and text.count("►") + text.count("◄") == 1
}

test "a long name is shortened, and pushes no other off the diagram" {
  long = "{"9".repeat(60)}-101"
  expect drawn(40, [("102", 3.0), (long, 2.0)])[0] == "…{"9".repeat(31)}-101 102"
}
