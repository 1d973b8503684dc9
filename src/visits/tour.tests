// A tour of one history, for tests that have to see every kind of banner.
import ./visit { Visit, down, right }

// With the default seed, that's long enough to meet an ancestor whose genes are gone.
const generations = 45

// The tour starts on Kesi, and this key closes the sea to its east, so that a banner blames it.
const sea_key = "3"
const reopen_in = 3

// Down changes rows on the roll, and Right changes columns.
const another_founder = right + down

// Some words from each kind of banner.
const banners = [
  "become everybody's ancestor?",
  "A closed sea holds the family back.",
  "The family lives on",
  "has ended",
  "is everybody's ancestor!",
  "nobody carries their genes!",
]

// Takes a new visit through the generations, with another founder in each. `look` is given the
// visit and the number of each generation in turn.
pub fn take_tour(edit visit: Visit, look: fn(edit Visit, Int)) {
  var unseen = banners.map(words => Text(words))
  visit.press(sea_key)
  for generation in 0..generations {
    text = visit.text()
    unseen.retain(words => not text.contains(words))
    look(edit visit, generation)
    if generation == reopen_in { visit.press(sea_key) }
    visit.press(another_founder + "n")
  }

  expect unseen == []
}
