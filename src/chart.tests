fn drawn(history: [Tally], number: Size) -> List<Text> {
  var frame = Frame.new((31, 3))
  draw(edit frame, history, number)
  frame.text().lines().map(row => Text(row.trim_end()))
}

test "a short history has a column for each generation" {
  history = [1, 30, 90, 120].map(descendants => Tally { descendants, carriers: 0 })
  expect drawn(history, 3) == ["  ▄█", "▁▄██", "generation 0                 30"]
}

test "a long history is squeezed in, and ends with the living" {
  var history = List.filled(100, Tally { descendants: 60, carriers: 0 })
  history.push(Tally { descendants: 120, carriers: 0 })
  expect drawn(history, 500)
    == [" ".repeat(30) + "█", "█".repeat(31), "generation 400              500"]
}

expect cell(20, 3) == ("▃", ink(palette.pink, palette.gold))
expect cell(4, 3) == ("▄", ink(palette.pink, palette.slate))
expect cell(4, -5) == ("▄", ink(palette.gold, palette.slate))
