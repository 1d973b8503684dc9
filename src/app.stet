// The exhibit: a world, the founder who's being followed in it, and the passing of time.
import ./genome { Founder }
import ./islands { population }
import ./world { World }

pub const tick = 100ms
pub const ticks_per_generation = 25

pub type App {
  pub readonly world: World,
  pub readonly chosen: Founder = population / 2,
  // How many ticks the living generation has had.
  pub readonly age: Size = 0,
}

pub fn App.new(seed: u64) -> App { App { world: World.new(seed) } }

pub fn App.on_tick(edit self) {
  @age += 1
  if @age == ticks_per_generation { @next_generation() }
}

pub fn App.next_generation(edit self) {
  @world.advance()
  @age = 0
}
