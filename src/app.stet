// The exhibit: a world, the founder who's being followed in it, and the passing of time.
import random { Rng }
import ./genome { Founder }
import ./islands { Crossing, population }
import ./world { World }

pub const tick = 100ms
pub const ticks_per_generation = 25

pub type App {
  pub readonly world: World,
  pub chosen: Founder,
  // A new world waits, so that a visitor can choose a founder before anything happens.
  pub readonly is_running: Bool = false,
  // How many ticks the living generation has had.
  pub readonly age: Size = 0,
  rng: Rng,
}

pub fn App.new(seed: u64) -> App {
  var rng = random.new(seed)
  App { world: World.new(rng.next()), chosen: rng.below(population), rng }
}

pub fn App.start_over(edit self) { self = App.new(@rng.next()) }

pub fn App.toggle_running(edit self) { @is_running = not @is_running }

pub fn App.toggle_crossing(edit self, crossing: Crossing) { @world.toggle(crossing) }

pub fn App.on_tick(edit self) {
  if not @is_running { return }
  @age += 1
  if @age == ticks_per_generation { @next_generation() }
}

pub fn App.next_generation(edit self) {
  @world.advance()
  @age = 0
}
