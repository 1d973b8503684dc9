import ./cells { Cells, Found }

// A line that starts on an island. Each stay is some generations on one, and then a boat sails the
// given way, or back if there's no island there. Its carriers are the first few, and the founder.
fn line_of(home: Int, stays: [(Int, Bool)], carriers: Int) -> List<Member> {
  var line = List<Member>(), island = home
  for (generations, is_eastward) in stays {
    for _ in 0..generations {
      line.push(Member { place: 24 * island, is_carrier: line.size < max(carriers, 1) })
    }

    island += if island == 0 or (is_eastward and island < 4) { 1 } else { -1 }
  }

  line
}

fn drawn(line: [Member], size: (Int, Int) = (80, 10)) -> Frame {
  var frame = Frame.new(size)
  draw(edit frame, line, line[0].place + 16)
  frame
}

fn rows_of(frame: Frame) -> List<Text> { frame.text().lines().map(row => Text(row.trim_end())) }

test "a line has a person for each generation, in the lane of the island where they were born" {
  expect rows_of(drawn(line_of(4, [(3, false), (1, false), (2, true), (2, true)], 2))) == [
    " Aru",
    " Bolo",
    " Kesi                     ╭●─●─»╮",
    " Dunu                 ╭●─»╯     ╰●─[●]",
    " Eleth Quileth ◆─◆─●─»╯",
    " Generation    0   2   3     5      7",
    " ◆ carries the genes  ● doesn't  ─ parent of  » boat",
    " The last carrier of Quileth's genes on this line was in generation 1.",
    " Boats: Eleth to Dunu in generation 2, Dunu to Kesi in 3, Kesi to Dunu in 5.",
  ]
}

test "people have their usual colors, on the line and in its legend" {
  people = Cells.of(drawn(line_of(0, [(2, true), (3, true)], 3))).with_marks("◆●")
  expect people.size == 7
  for one in people {
    expect one.style == ink(if one.mark == '◆' { palette.pink } else { palette.gold })
  }
}

test "the genes came all the way only if the last person is a carrier" {
  (carriers, words) = each(
    (4, "Quila's genes came all the way."),
    (3, "on this line was in generation 2."),
    (1, "on this line was in generation 0."),
  )
  expect drawn(line_of(0, [(4, true)], carriers)).text().contains(words)
}

test "only a line that's too long is shortened" {
  (generations, is_shortened) = each((31, false), (32, true))
  text = drawn(line_of(0, [(generations, true)], 1)).text()
  expect text.contains("●···●") == is_shortened and text.contains("··· shortened") == is_shortened
  if not is_shortened { expect text.lines()[0].count("●") == generations - 1 }
}

test "boats that don't fit are left out and counted" {
  stays = List.filled_by(20, nth => (10, nth % 3 != 0))
  expect rows_of(drawn(line_of(2, stays, 15))) == [
    " Aru                                                                ┆",
    " Bolo                 ╭◆···◆─●···●─»╮                               ┆",
    " Kesi    Quili ◆···◆─»╯             ╰●···●─»╮       ╭●···●─»╮       ┆",
    " Dunu                                       ╰●···●─»╯       ╰●···●──┆──●···[●]",
    " Eleth                                                              ┆",
    " Generation    0   9             19      29      39      49                 199",
    " ◆ carries the genes  ● doesn't  ─ parent of  » boat  ··· shortened to fit",
    " The last carrier of Quili's genes on this line was in generation 14.",
    " Boats: Kesi to Bolo in generation 9, Bolo to Kesi in 19, Kesi to Dunu in 29,",
    " Dunu to Kesi in 39, Kesi to Dunu in 49. ┆ 14 boats left out.",
  ]
}

// Some people in a row who have one island and one mark.
data Stretch { island: Int, is_carrier: Bool, size: Int = 1, is_shortened: Bool = false }

fn stretches_of(line: [Member]) -> List<Stretch> {
  var found = List<Stretch>()
  for member in line {
    (island, is_carrier) = (member.place / 24, member.is_carrier)
    if edit found.last() is some(last) and last.island == island and last.is_carrier == is_carrier {
      last.size += 1
    } else {
      found.push(Stretch { island, is_carrier })
    }
  }

  found
}

// What a visitor sees in the lanes: the stretches before any break, and those after it.
fn stretches_seen(cells: Cells, top: Int) -> (List<Stretch>, List<Stretch>) {
  var before = List<Stretch>(), after = List<Stretch>(), is_past_break = false
  for one in cells.with_marks("◆●┆").filter(found => top <= found.row < top + 5) {
    if one.mark == '┆' {
      is_past_break = true
      continue
    }

    edit found = if is_past_break { after } else { before }
    (island, is_carrier) = (one.row - top, one.mark == '◆')
    has_dots = cells.at(one.column + 1, one.row).mark == '·'
    if edit found.last() is some(last) and last.island == island and last.is_carrier == is_carrier {
      last.size += 1
      last.is_shortened = last.is_shortened or has_dots
    } else {
      found.push(Stretch { island, is_carrier, is_shortened: has_dots })
    }
  }

  (before, after)
}

type StayLength = Int where 1 <= it <= 16

test "whatever is shortened or left out, what's drawn is true of the line" (
  home: islands.Island,
  first_stay: u8,
  stays: List<(StayLength, Bool)>,
  carriers: u8,
) {
  (columns, rows, top) = each((80, 10, 0), (97, 10, 0), (200, 15, 1))
  var all_stays: List<(Int, Bool)> = [(first_stay % 100 + 1, true)]
  for (generations, is_eastward) in stays { all_stays.push((generations, is_eastward)) }
  whole = line_of(home, all_stays, carriers)
  line = whole.first_items(201)
  frame = drawn(line, (columns, rows))
  (cells, text, lines) = (Cells.of(frame), frame.text(), rows_of(frame))

  // The stretches are the line's first and last, and only those with dots have lost anybody.
  (before, after) = stretches_seen(cells, top)
  real = stretches_of(line)
  expected = if after.is_empty() { real } else { real[..before.size] + real.last_items(after.size) }
  expect before.size + after.size == expected.size
  for nth, seen in before + after {
    expect (seen.island, seen.is_carrier) == (expected[nth].island, expected[nth].is_carrier)
    expect if seen.is_shortened { seen.size < expected[nth].size } else { seen == expected[nth] }
  }

  // Each boat is listed, and has its sailor's generation below them. The rest are counted.
  sailors = descent.sailors(line)
  boats = cells.with_marks("»").filter(found => found.row < top + 5)
  axis = lines[top + 5]
  listed = lines[top + 6..].join(" ").replace("in generation", "in")
  for nth, boat in boats {
    number = sailors[nth]
    (from, to) = (names.island(line[number].place / 24), names.island(line[number + 1].place / 24))
    expect listed.contains(
      "{from} to {to} in {number}{if nth + 1 < boats.size { "," } else { "." }}"
    )
    expect lines[boat.row].starts_with(" {from}")
      and axis[boat.column - 3..].starts_with(" {number} ")
  }

  left_out = sailors.size - boats.size
  expect after.is_empty() == (left_out == 0) and text.contains("left out") == (left_out > 0)
  if left_out > 0 {
    expect boats.size >= 4 and text.contains("┆ {left_out.with_noun("boat", "boats")} left out.")
  }

  expect text.count("]") == 1 and axis.ends_with(" {line.size - 1}")
}
