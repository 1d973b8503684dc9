// Where the tests expect each part of the screen. This doesn't use the view's own numbers, so that
// a slip there shows.

// The first row of each part, counted from 0. A trace has its lanes where the roll ends.
pub data Rows {
  title: Int = 0,
  map: Int = 1,
  labels: Int,
  roll: Int,
  lanes: Int,
  headline: Int,
  detail: Int,
  panel: Int,
  news: Int,
  keys: Int,
}

pub fn Rows.of(height: Int) -> Rows {
  (news, keys) = (height - 2, height - 1)
  panel = news - if height >= 38 { 10 } else { 5 }

  // The banner has two lines and a blank one, and the roll has two and its legend.
  headline = panel - 3
  roll = headline - 3
  Rows {
    labels: roll - 1,
    roll,
    lanes: roll + 2,
    headline,
    detail: headline + 1,
    panel,
    news,
    keys,
  }
}

// The panel and the chart share their rows, with a margin of one column on either side.
pub const panel_column = 1
pub const chart_column = 54

// The columns of the panel at which its two chromosomes start, and how many pieces each has.
pub const chromosomes = [(14, 21), (36, 15)]

// The column and row where Adun of Dunu, whom seed 5 chooses, stands on the map at 80 by 24.
pub const adun = (52, 5)
