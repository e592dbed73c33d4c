fn drawn(columns: Int) -> List<Text> {
  var frame = Frame.new((columns, height))
  draw(edit frame, route.built_in())
  frame.text().lines().map(line => "{line.trim_end()}")
}

test "the stops run clockwise, and the approved ones stand out" {
  expect drawn(80)[1..5] == [
    "╭─────○─────────○────────○─────────◆────────○─────────○────────○─────────◆─────╮",
    "│   Depot     Mill   Elm Park   School   Library   Market  Town Ha…   Station  │",
    "│   Green   Oak Road  College  Hospital   Docks     Ferry    Quay     Bridge   │",
    "╰─────◆─────────○────────◆─────────○────────○─────────◆────────○─────────○─────╯",
  ]
}

test "a narrow diagram shows ids in place of names" {
  expect drawn(50)[2].contains("DEP") and not drawn(50)[2].contains("Depot")
}

test "a diagram of any width can be drawn" (columns: u8) { _ = drawn(Int(columns)) }
