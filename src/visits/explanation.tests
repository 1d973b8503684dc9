// The page that ? opens, and the screen around it.
import ../banner { Banner }
import ../kinship { Kinship }
import ../palette
import ./instructions { follow_instructions, tall }
import ./tour { take_tour }
import ./visit { Visit, left, right }

test "? explains the exhibit while time stands still, and the next key only closes it" {
  var visit = Visit.new(keys: " ?")
  visit.wait(3s)
  expect visit.says("What am I looking at?") and visit.says("Press any key")
  visit.press(each("n", "q", " ", "?", left))
  expect not visit.says("What am I looking at?") and not visit.session.has_quit()
  expect visit.exhibit.world.number == 0 and visit.exhibit.is_running
}

test "an arrow that closes the explanation doesn't choose a founder" {
  var visit = Visit.new(seed: 5)
  before = visit.text()
  visit.press("?" + right)
  expect visit.text() == before and visit.says("Adun of Dunu")
  visit.press(right)
  expect visit.headline() == "Will Corun of Dunu become everybody's ancestor?"
}

test "the explanation gives each mark its meaning and its color" {
  var visit = Visit.new(keys: each("?", "h", "H"))
  expect visit.says("120 people live on 5 islands")
    and visit.says("use t to trace a living person")
    and visit.says("b sends one of the family to a new island")
  expect visit.says("◆ a descendant who carries a piece of the founder's chromosomes")
  expect visit.says("● a descendant who carries none") and visit.says("○ not a descendant")

  legend =
    visit.cells().with_marks("◆●○").filter(found => { found.style.background == palette.slate })

  expect legend.map(found => (found.mark, found.style.color))
    == [('◆', palette.pink), ('●', palette.gold), ('○', Kinship.unrelated.color)]
}

test "below the explanation, the founders' banner asks for neither Space nor the arrows" {
  (keys, detail) = each(("?", ""), (" ?", "The founders are pairing off."))
  var visit = Visit.new(size: (120, 50), seed: 5, keys: keys)
  expect visit.headline() == "Will Adun of Dunu become everybody's ancestor?"
  expect visit.detail() == detail
}

test "below the explanation, the banner blames a closed sea, and no key is offered" {
  var visit = Visit.new(size: (80, 48), seed: 5, keys: "nn3")
  before = visit.text()
  visit.press("?")
  expect visit.detail() == "A closed sea holds the family back."
  expect visit.key_line() == "Any key closes the explanation"
  visit.press("3")
  expect visit.text() == before and visit.says("3 closed") and visit.says("Press 3 to open it.")
}

test "a banner that shows below the explanation doesn't offer b, which would only close it" {
  var visit = Visit.new(size: (80, 70), seed: 5, keys: "nn?")
  expect visit.says("The family lives on 1 island.") and not visit.offers_b()
  visit.press("b")
  expect visit.offers_b()
}

test "below the explanation, every kind of banner keeps its facts and asks for nothing in vain" {
  var tourist = Visit.new(size: tall, keys: " ")
  take_tour(edit tourist, (edit visit, _) => {
    told = Banner.of(visit.exhibit.world, visit.exhibit.chosen, is_running: true, has_page: false)
    var reading = visit.after("?")
    expect reading.says(told.headline) and reading.says(told.detail.cut('.').0)
    follow_instructions(edit reading)
  })
}
