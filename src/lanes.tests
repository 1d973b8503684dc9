import ./cells { Cells, Found }

// A line that starts on an island. Each stay is some generations on one, and then a boat sails the
// given way, or back if there's no island there. Its carriers are the first few, and the founder.
fn line_of(home: Int, stays: [(Int, Bool)], carriers: Int) -> List<Member> {
  var line = List<Member>(), island = home
  for (generations, is_eastward) in stays {
    for _ in 0..generations {
      line.push(Member { place: 24 * island, is_carrier: line.size < max(carriers, 1) })
    }

    island += if island == 0 or (is_eastward and island < 4) { 1 } else { -1 }
  }

  line
}

fn drawn(line: [Member], size: (Int, Int) = (80, 10)) -> Frame {
  var frame = Frame.new(size)
  draw(edit frame, line, line[0].place + 16)
  frame
}

fn rows_of(frame: Frame) -> List<Text> { frame.text().lines().map(row => Text(row.trim_end())) }

test "a line has a person for each generation, in the lane of the island where they were born" {
  expect rows_of(drawn(line_of(4, [(3, false), (1, false), (2, true), (2, true)], 2))) == [
    " Aru",
    " Bolo",
    " Kesi                     ╭●─●─»╮",
    " Dunu                 ╭●─»╯     ╰●─[●]",
    " Eleth Quileth ◆─◆─●─»╯",
    " Generation    0   2   3     5      7",
    " ◆ carries the genes  ● doesn't  ─ parent of  » boat",
    " The last carrier of Quileth's genes on this line was in generation 1.",
    " Boats: Eleth to Dunu in generation 2, Dunu to Kesi in 3, Kesi to Dunu in 5.",
  ]
}

test "people have their usual colors, on the line and in its legend" {
  people = Cells.of(drawn(line_of(0, [(2, true), (3, true)], 3))).with_marks("◆●")
  expect people.size == 7
  for one in people {
    expect one.style == ink(if one.mark == '◆' { palette.pink } else { palette.gold })
  }
}

test "the genes came all the way only if the last person is a carrier" {
  (carriers, words) = each(
    (4, "Quila's genes came all the way."),
    (3, "on this line was in generation 2."),
    (1, "on this line was in generation 0."),
  )
  expect drawn(line_of(0, [(4, true)], carriers)).text().contains(words)
}
