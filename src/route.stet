// Lays out a line of descent: where each person goes, and the words for its boats.
import ./descent { Member }
import ./names

// What joins somebody to the next person who's shown, and how many columns apart that puts them.
pub table Link | width: Int {
  child        | 2
  boat         | 4
}

// The person of one generation. The column counts from the founder's, and the last has no link.
pub data Stop { number: Size, column: Int, link: Link? }

// `boats` has the rows of words that list them.
pub data Route { stops: List<Stop>, boats: List<Text> }

pub fn Route.of(line: [Member], columns: Int) -> Route {
  Route { stops: stops_of(line), boats: in_rows(boat_phrases(line), columns) }
}

fn stops_of(line: [Member]) -> List<Stop> {
  var stops = List<Stop>(), column = 0
  for number in 0..line.size - 1 {
    link: Link = if line[number].birthplace() == line[number + 1].birthplace() {
      :child
    } else {
      :boat
    }

    stops.push(Stop { number, column, link })
    column += link.width
  }

  // The last person has a bracket before them.
  stops.push(Stop { number: line.size - 1, column: column + 1, link: none })
  stops
}

fn boat_phrases(line: [Member]) -> List<Text> {
  sailors = descent.sailors(line)
  var phrases = List<Text>()
  for nth, number in sailors {
    (from, to) =
      (names.island(line[number].birthplace()), names.island(line[number + 1].birthplace()))
    title = if nth > 0 { "" } else if sailors.size == 1 { "Boat: " } else { "Boats: " }
    unit = if nth == 0 { "generation " } else { "" }
    stop = if nth == sailors.size - 1 { "." } else { "," }
    phrases.push("{title}{from} to {to} in {unit}{number}{stop}")
  }

  phrases
}

// Fills rows with phrases, and never breaks one.
fn in_rows(phrases: [Text], columns: Int) -> List<Text> {
  var rows = List<Text>()
  for phrase in phrases {
    if edit rows.last() is some(row) and row.char_count() + 1 + phrase.char_count() <= columns {
      row.add(" {phrase}")
    } else {
      rows.push(phrase)
    }
  }

  rows
}
