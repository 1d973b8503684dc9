// The page that t opens.
import ../cells { is_legible }
import ../palette
import ./parts { adun }
import ./steps { Step, take_step }
import ./visit { Visit, down, left, right, up }

// The left of each island's top row.
const aru = (6, 2)
const bolo = (22, 3)
const dunu = (54, 3)
const eleth = (70, 2)

// The people on the traced line, with the name of each island that it comes to.
fn Visit.traced_line(edit self) -> Text {
  top = @rows().lanes
  var line = "", lane = 0
  for one in @cells().with_marks("◆●").filter(found => top <= found.row < top + 5) {
    if one.row != lane { line.add(" {@row(one.row).words().first() else ""} ") }
    line.push_char(one.mark)
    lane = one.row
  }

  line.trim()
}

test "a trace of the founder themselves, which Space closes without beginning the history" {
  var visit = Visit.new(seed: 5, keys: each("t", "T"))
  expect visit.exhibit.highlighted() == visit.exhibit.chosen and visit.highlight() == adun
  expect visit.says("They descend from 1 founder, and carry genes of 1.")
  expect visit.traced_line() == "Dunu ◆" and visit.says("Adun of Dunu: 0 generations and no boats.")
  expect visit.key_line() == "←↑↓→ choose a person  Any other key closes the trace"
  visit.press(" ")
  expect visit.says("press Space to find out") and not visit.exhibit.is_running
}

test "a trace of somebody on the next island, and of their neighbor who isn't a descendant" {
  var visit = Visit.new(seed: 5, keys: "n".repeat(4) + "t")
  expect visit.highlight() == eleth
  expect visit.says("They descend from 16 founders, and carry genes of 7.")
  expect visit.traced_line() == "Dunu ◆◆◆◆ Eleth ●"
  expect visit.says("[●] This person descends from Adun of Dunu: 4 generations and 1 boat.")
  expect visit.says("Boat: Dunu to Eleth in generation 3.")
  expect visit.says("The last carrier of Adun's genes on this line was in generation 3.")
  visit.press(right)
  expect visit.highlight() == (72, 2)
  expect visit.says("[○] This person doesn't descend from Adun of Dunu.")
    and visit.traced_line() == ""
  expect visit.says("They descend from 14 founders, and carry genes of 7.")
}

test "a trace starts on the farthest island, and the arrows cross the seas" {
  var visit = Visit.new(seed: 5, keys: "n".repeat(17) + "t")
  expect visit.highlight() == aru and visit.says("from 84 founders, and carry genes of 17.")
  expect visit.says("17 generations and 3 boats.") and visit.says("this line was in generation 4.")

  // The last boat ties with one in generation 13.
  expect visit.says("Boats: Dunu to Kesi in generation 7, Kesi to Bolo in 8, Bolo to Aru in 14.")
  expect visit.traced_line() == "Dunu ◆◆◆◆◆●●● Kesi ● Bolo ●●●●●● Aru ●●●"
  visit.press(right.repeat(13))
  expect visit.highlight() == (72, 2) and visit.says("from 64 founders, and carry genes of 20.")
  expect visit.traced_line() == "Dunu {"◆".repeat(5)} Eleth {"◆".repeat(13)}"
  expect visit.says("and 1 boat.") and visit.says("Boat: Dunu to Eleth in generation 4.")
  expect visit.says("Adun's genes came all the way.")
}

test "a carrier's line is one that the genes came down, though another has fewer boats" {
  var visit = Visit.new(seed: 9, keys: "n".repeat(10) + "t")
  visit.press(up.repeat(5) + left.repeat(24) + right.repeat(3))
  expect visit.highlight() == bolo and visit.says("from 56 founders, and carry genes of 15.")
  expect visit.says("descends from Gilo of Bolo: 10 generations and 2 boats.")
  expect visit.traced_line() == "Bolo ◆◆◆ Kesi ◆◆◆ Bolo ◆◆◆◆◆"
  expect visit.says("Boats: Bolo to Kesi in generation 2, Kesi to Bolo in 5.")
}

test "behind closed seas, a long line has no boats" {
  var visit = Visit.new(seed: 5, keys: "1234" + "n".repeat(60) + "t")
  expect visit.highlight() == dunu and visit.says("from 18 founders, and carry genes of 10.")
  expect visit.says("60 generations and no boats.") and visit.says("line was in generation 7.")
}

test "after generation 200 the history is too long to trace, until it starts over" {
  var visit = Visit.new(seed: 5, keys: "n".repeat(200) + "t")
  expect visit.highlight() == aru and visit.says("from 92 founders, and carry genes of 26.")
  expect visit.says("200 generations and 3 boats.") and visit.says("line was in generation 15.")
  expect visit.says("●···●") and visit.says("··· shortened to fit")
  visit.press("xn t")
  expect visit.says("This history is too long to trace.") and not visit.says("[")
  expect visit.key_line() == "Any key but an arrow closes this message"
  message = visit.text()
  visit.press(right)
  visit.wait(3s)
  expect visit.text() == message
  visit.press("x")
  expect visit.says("Adun of Dunu")
  visit.press("rt")
  expect visit.exhibit.highlighted() == visit.exhibit.chosen and visit.says("from 1 founder,")
}

test "the longest trace of the longest name is whole, and can be seen with 16 colors or 256" {
  var visit = Visit.new(seed: 5)
  for _ in 0..200 { visit.exhibit.next_generation() }
  visit.exhibit.chosen = 112
  visit.press("t")
  for _ in 0..5 {
    expect visit.says("descends from Quileth of Eleth: 200 generations") and not visit.says("…")
    expect is_legible(visit.frame(), :ansi16) and is_legible(visit.frame(), :ansi256)
    visit.press(right.repeat(3))
  }
}

test "a trace brings the travelers home, and otherwise leaves the map as it is" {
  var visit = Visit.new(size: each((80, 24), (103, 31), (150, 44)), keys: "nn2 ")
  at_home = visit.cells().with_marks("○●◆╳").filter(one => one.style.background != palette.night)
  visit.wait(1s)
  expect visit.says("«") or visit.text().count("»") > 1
  visit.press("t")
  on_map = visit.cells().with_marks("○●◆╳«»").filter(one => {
    one.style.background == palette.grass or one.style.background == palette.deep_water
  })

  expect on_map.map(one => (one.column, one.row, one.mark, one.style.color))
    == at_home.map(one => (one.column, one.row, one.mark, one.style.color))
}

test "the key that closes a trace does nothing else, and an arrow with Shift doesn't close it" {
  var visit = Visit.new(keys: "n ")
  visit.wait(1s)
  before = visit.text()
  visit.press("t\x1b[1;2C")
  visit.wait(3s)
  expect visit.says("closes the trace")
  visit.press(each("n", "r", "q", "t", " ", "\r", "?", "2", "x"))
  expect visit.text() == before and not visit.session.has_quit()
}

test "tracing a family that has ended changes neither the founder, the seas nor the history" {
  var visit = Visit.new(seed: 5, keys: "n".repeat(17) + right.repeat(3))
  expect visit.says("The line of Gilun of Dunu has ended")
  visit.press("t")
  expect visit.highlight() == dunu and visit.says("doesn't descend from Gilun of Dunu.")
  expect visit.says("from 64 founders, and carry genes of 20.")
  visit.press(down + right + right + up + left + "1")
  expect visit.says("The line of Gilun of Dunu has ended") and not visit.says("closed")
  visit.press(left.repeat(3) + "n".repeat(13))
  expect visit.says("Adun of Dunu") and visit.says("Their genes live on in 8 people.")
  expect visit.says("Have sailed 119 of")
}

test "whenever it's opened, a trace leaves no mark on this history or the next" (
  seed: u64,
  steps: [(Step, u8); 8],
) {
  set_time_limit(120s)
  var traced = Visit.new(seed: seed), plain = Visit.new(seed: seed)
  for (step, arrows) in steps {
    if plain.exhibit.page is none and plain.frame().columns == 80 {
      traced.press("t" + [left, right, up, down][arrows % 4].repeat(arrows % 5))
      traced.wait(200ms)
      traced.press("n")
    }

    take_step(edit traced, step)
    take_step(edit plain, step)
    expect traced.text() == plain.text()
  }

  expect traced.after("xrnn").text() == plain.after("xrnn").text()
}
