import ./cells { Cells }
import ./genome { Piece, genome_size }
import ./person { Person }

fn drawn(world: World, founder: Founder) -> Text {
  var frame = Frame.new((columns, rows))
  draw(edit frame, world, founder)
  frame.text()
}

fn lit_pieces(row: Str) -> Int { 2 * row.count("█") + row.count("▀") + row.count("▄") }

test "a founder starts with all of their own genes" {
  text = drawn(World.new(1), 5)
  expect text.count(" 1 of 120") == 2 and text.contains("nobody yet")
  expect lit_pieces(text.lines()[2]) == 2 * genome_size
}

test "the panel shows the tally, and has lights just while somebody carries the genes" {
  founder = each(10, 60, 110)
  var world = World.new(1)
  for _ in 0..40 {
    world.advance()
    tally = world.families[founder].tally
    text = drawn(world, founder)
    shown = text.lines()
    expect shown[0].contains(" {tally.descendants} of 120")
    expect shown[1].contains(" {tally.carriers} of 120")
    expect (lit_pieces(shown[2]) == 0) == (tally.carriers == 0)
    expect (lit_pieces(shown[3]) == 0) == (tally.carriers == 0)
  }
}

expect share(48, 1440) == "48 of 1,440 so far (3.3%)"

test "the count of those who have sailed still fits after 9,000 generations" {
  expect value_column + share(35_913, 1_080_000).char_count() < columns
}

// A row of chromosomes, given whether each position is lit above and below. A gap parts the pairs.
fn chromosome_row(title: Str, is_lit: fn(Int, genome.Side) -> Bool) -> Text {
  var row = "  {title}".pad_end(14)
  for at in 0..36 {
    if at == 21 { row.add(" ") }
    row.add([" ", "▄", "▀", "█"][2 * Int(is_lit(at, :first)) + Int(is_lit(at, :second))])
  }

  row.trim_end()
}

fn keeps(someone: Person, at: Int, piece: Piece) -> Bool {
  [someone.genome.first[at], someone.genome.second[at]].has(piece)
}

test "the chromosomes shown are those left among the living, and those of who has the most" {
  founder = each(10, 60, 110)
  var world = World.new(1), has_had_rivals = false
  for _ in 0..25 {
    people = world.living.people
    text = drawn(world, founder)
    expect text.lines()[2].trim_end() == chromosome_row("Genes left", (at, side) => {
      people.any(someone => keeps(someone, at, Piece { founder, side }))
    })

    // With a tie, any of those who have the most will do.
    candidates = people.map(someone => {
      chromosome_row("Top carrier", (at, side) => keeps(someone, at, Piece { founder, side }))
    })

    counts = candidates.map(row => lit_pieces(row))
    shown = text.lines()[3].trim_end()
    expect candidates.any(row => row == shown) and lit_pieces(shown) == counts.max()
    if Set.of(counts).size > 2 { has_had_rivals = true }
    world.advance()
  }

  expect has_had_rivals
}

test "each bar has its own title and color, and a cell for every five people" {
  var world = World.new(1)
  for _ in 0..30 {
    tally = world.families[60].tally
    var frame = Frame.new((columns, rows))
    draw(edit frame, world, 60)
    for (row, title, count, color) in [
      (0, "● Descendants ", tally.descendants, palette.gold),
      (1, "◆ Carry genes ", tally.carriers, palette.pink),
    ] {
      expect frame.text().lines()[row].starts_with(title)
      bar = Cells.of(frame).with_marks("■").filter(found => found.row == row)
      expect bar.size == if 0 < count < 5 { 1 } else { count / 5 }
      expect bar.all(found => found.style.color == color)
    }

    world.advance()
  }
}

test "those who have sailed are counted among the generations that have passed" {
  var world = World.new(1), sailed = 0
  world.toggle(2)
  for _ in 0..10 {
    for place in 0..population {
      if islands.home_of(place, world.living.voyages, world.seas) != place / 24 { sailed += 1 }
    }

    world.advance()
  }

  expect drawn(world, 0).lines()[4].starts_with("» Have sailed {sailed} of 1,200 so far")
}

test "with twice the rows, the panel is the same but double-spaced" {
  var world = World.new(1), frame = Frame.new((columns, 2 * rows))
  for _ in 0..10 { world.advance() }
  draw(edit frame, world, 60)
  (roomy, plain) = (frame.text(), drawn(world, 60))
  for row in 0..rows { expect roomy.lines()[2 * row] == plain.lines()[row] }
}

test "a founder's pieces are lit in shades of pink" {
  var frame = Frame.new((columns, rows))
  draw(edit frame, World.new(1), 5)
  cells = Cells.of(frame)
  expect cells.at(14, 2).style == ink(palette.pink, palette.slate)
  expect cells.at(14, 3).style == ink(palette.rose, palette.stone)
}
