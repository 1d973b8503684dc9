// The example in README.md runs as shown.
import ./visit { Visit }

const readme: [u8] = embed "../../README.md"

// Whether README.md has the screen's rows from `first` up to `end`, as a block of their own.
fn is_in_readme(edit visit: Visit, first: Int, end: Int) -> Bool {
  rows = visit.text().lines()[first..end].map(row => Text(row.trim_end()))
  readme.contains("```\n{rows.join("\n").trim_end()}\n```")
}

test "README.md shows the screen after nine generations, and the trace after seventeen" {
  var visit = Visit.new(seed: 5, keys: "n".repeat(9))
  rows = visit.rows()
  expect is_in_readme(edit visit, rows.title, rows.keys + 1)
  visit.press("n".repeat(8))
  expect visit.headline() == "Adun of Dunu is everybody's ancestor!"
  visit.press("t")
  expect is_in_readme(edit visit, rows.roll, rows.keys)
}
