// Fits a line of descent into the window: who's shown and where, and the words for its boats.
import ./descent { Member }
import ./names

// What joins somebody to the next person who's shown, and how many columns apart that puts them.
pub table Link | width: Int {
  child        | 2
  boat         | 4
  shortened    | 4  // Those between have the same island and the same mark as these two.
  left_out     | 6  // The boats between don't fit.
}

// The person of one generation. The column counts from the founder's, and the last has no link.
pub data Stop { number: Size, column: Int, link: Link? }

// `boats` has the rows of words that list them.
pub data Route { stops: List<Stop>, boats: List<Text> }

// The last column that a person may be in, and the rows and columns for the list of boats.
pub data Room { last_column: Int, rows: Int, columns: Int }

// A stretch that's shortened keeps at least its first and last people.
const fewest_kept = 2

// Shows as many boats as there's room for, and then as many people.
pub fn Route.of(line: [Member], room: Room) -> Route {
  var boats = descent.sailors(line).size
  while boats > 0 and not Route.showing(line, boats, fewest_kept, room).fits(room) { boats -= 1 }

  var kept = room.last_column / Link.child.width + 1
  while kept > fewest_kept and not Route.showing(line, boats, kept, room).fits(room) { kept -= 1 }
  Route.showing(line, boats, kept, room)
}

fn Route.fits(self, room: Room) -> Bool {
  @stops.all(stop => stop.column <= room.last_column) and @boats.size <= room.rows
}

// The route that has this many of the line's first boats, and keeps this many of a long stretch.
fn Route.showing(line: [Member], boats: Int, kept: Int, room: Room) -> Route {
  sailors = descent.sailors(line)
  var numbers = shortened(line, kept)

  // It breaks off at the first sailor who doesn't fit, and goes on where the last boat lands.
  break_at = sailors.get(boats)
  if break_at is some(first) {
    numbers.retain(number => number <= first or number > sailors[sailors.size - 1])
  }

  Route {
    stops: stops_of(line, numbers, break_at),
    boats: in_rows(boat_phrases(line, sailors, boats), room.columns),
  }
}

// The generations that are left once the middle is cut from each long stretch.
fn shortened(line: [Member], kept: Int) -> List<Size> {
  var numbers = List<Size>(), start = 0
  for stretch in line.chunks_by(member => (member.birthplace(), member.is_carrier)) {
    // Cutting just one person would save no room.
    is_whole = stretch.size <= kept + 1
    for nth in 0..stretch.size {
      if is_whole or nth < kept.ceil_div(2) or nth >= stretch.size - kept / 2 {
        numbers.push(start + nth)
      }
    }

    start += stretch.size
  }

  numbers
}

fn stops_of(line: [Member], numbers: [Size], break_at: Size?) -> List<Stop> {
  var stops = List<Stop>(), column = 0
  for nth in 0..numbers.size - 1 {
    (number, next) = (numbers[nth], numbers[nth + 1])
    link: Link = if break_at == number {
      :left_out
    } else if next > number + 1 {
      :shortened
    } else if line[number].birthplace() == line[next].birthplace() {
      :child
    } else {
      :boat
    }

    stops.push(Stop { number, column, link })
    column += link.width
  }

  // The last person has a bracket before them.
  stops.push(Stop { number: numbers[numbers.size - 1], column: column + 1, link: none })
  stops
}

fn boat_phrases(line: [Member], sailors: [Size], shown: Int) -> List<Text> {
  var phrases = List<Text>()
  for nth, number in sailors[..shown] {
    (from, to) =
      (names.island(line[number].birthplace()), names.island(line[number + 1].birthplace()))
    title = if nth > 0 { "" } else if sailors.size == 1 { "Boat: " } else { "Boats: " }
    unit = if nth == 0 { "generation " } else { "" }
    stop = if nth == shown - 1 { "." } else { "," }
    phrases.push("{title}{from} to {to} in {unit}{number}{stop}")
  }

  if shown < sailors.size {
    phrases.push("┆ {(sailors.size - shown).with_noun("boat", "boats")} left out.")
  }

  phrases
}

// Fills rows with phrases, and never breaks one.
fn in_rows(phrases: [Text], columns: Int) -> List<Text> {
  var rows = List<Text>()
  for phrase in phrases {
    if edit rows.last() is some(row) and row.char_count() + 1 + phrase.char_count() <= columns {
      row.add(" {phrase}")
    } else {
      rows.push(phrase)
    }
  }

  rows
}
