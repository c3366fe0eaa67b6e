// Where each of `count` labels goes, if they all ask for the same place.
fn places(width: Int, column: Int, row: Int, count: Int) -> List<(Int, Int)> {
  var layout = Layout(width)
  for _ in 0..count { layout.add(Label { column, row, text: "x" }) }
  layout.labels.map(label => (label.column, label.row))
}

test "a crowded label goes a row lower, then aside, and then to another row" {
  expect places(9, 4, 5, 8) == [(4, 5), (4, 4), (2, 5), (2, 4), (6, 5), (6, 4), (4, 6), (4, 3)]
}

test "a label isn't moved past either edge, or below the ground" {
  expect places(3, 1, 0, 3) == [(1, 0), (1, 1), (1, 2)]
}
