// The four arrows, which choose a founder on the roll and a person on the map.
import extra/tui

pub table Direction | key: tui.Key {
  left              | :left
  right             | :right
  up                | :up
  down              | :down
}

// The direction of a key, if it's an arrow.
pub fn Direction.of(key: tui.Key) -> Direction? {
  Direction.all.first_where(direction => direction.key == key)
}
