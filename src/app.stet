// The exhibit: a world, the founder who's being followed in it, and the passing of time.
import random { Rng }
import ./direction { Direction }
import ./generation { follows }
import ./genome { Founder }
import ./highlight
import ./islands { Crossing, Place, population }
import ./world { World }

pub const tick = 100ms
pub const ticks_per_generation = 25

// With no key pressed for this long, the exhibit plays by itself.
const unattended_after = 30s

// A pause or a page holds it up for this long after the last key, to allow for reading.
const play_on_after = 1m

// With no key pressed for this long, it clears up after the last visitor and starts over.
const start_over_after = 3m

// When it plays by itself, the end of a family stays on the screen for this many generations.
const generations_of_mourning = 3

// What a visitor can open. A trace has the place of the living person who's highlighted.
pub type Page = explanation | trace(Place) | too_long_to_trace

pub type App {
  pub readonly world: World,
  pub chosen: Founder,
  // A new world waits, so that a visitor can choose a founder before anything happens.
  pub readonly is_running: Bool = false,
  // Time stands still while a page is open.
  pub readonly page: Page? = none,
  // How many ticks the living generation has had.
  pub readonly age: Size = 0,
  // The time since the last key, or since this world began.
  idle: Duration = 0s,
  rng: Rng,
}
  // The clock never runs past the end of a generation, which would then last for ever.
  claim @age < ticks_per_generation
  // An open trace always has a pedigree to look in.
  claim if @page is some(:trace(_)) { @world.pedigree is not none }

spec fn differ_only_in_page(one: App, other: App) -> Bool {
  identical(one, App { ..other, page: one.page })
}

pub fn App.new(seed: u64) -> App {
  var rng = random.new(seed)
  App { world: World.new(rng.next()), chosen: rng.below(population), rng }
}

pub fn App.start_over(edit self) { self = App.new(@rng.next()) }

pub fn App.toggle_running(edit self) { @is_running = not @is_running }

pub fn App.toggle_crossing(edit self, crossing: Crossing) { @world.toggle(crossing) }

pub fn App.send_boat(edit self) {
  // It never plays, pauses or passes a generation.
  claim identical(self, App { ..old self, world: @world }) and @world.number == old @world.number

  // Whoever it sends descends from the chosen founder. If it sends nobody, nothing changes.
  claim identical(self, old self)
    or (@world.living.sent is some(boat) and @world.living.people[boat.traveler].ancestors[@chosen])

  @world.send_boat(@chosen)
}

pub fn App.open_explanation(edit self) {
  claim differ_only_in_page(self, old self)

  @page = :explanation
}

pub fn App.open_trace(edit self) {
  // Tracing changes nothing else: not the history, the seas, the founder or the clock.
  claim differ_only_in_page(self, old self)

  @page = if @world.pedigree is none {
    :too_long_to_trace
  } else {
    :trace(highlight.start(@world.living.people, @chosen))
  }
}

// An arrow moves a trace's highlight, and doesn't close the message that stands in for a trace.
// Otherwise a key closes the page.
pub fn App.press_on_page(edit self, arrow: Direction?) {
  claim differ_only_in_page(self, old self)

  match (@page, arrow) {
    (some(:trace(place)), some(direction)) => @page = :trace(highlight.neighbor(place, direction))
    (some(:too_long_to_trace), some(_)) => {}
    else => @close_page()
  }
}

pub fn App.close_page(edit self) {
  claim differ_only_in_page(self, old self)

  @page = none
}

// The person who's being traced, if anybody is.
pub fn App.highlighted(self) -> Place? {
  if @page is some(:trace(place)) { place } else { none }
}

pub fn App.on_any_key(edit self) { @idle = 0s }

pub fn App.on_tick(edit self) {
  spec starts_over = old @idle + tick >= start_over_after

  // The minute is written out on purpose, so that a slip in `play_on_after` fails the proof.
  spec is_reading_time = old @idle + tick < 1m

  // A tick leaves the world alone or moves it on by one generation, so no news is skipped.
  claim starts_over
    or identical(@world, old @world)
    or (@world.number == old @world.number + 1
      and @world.seas == old @world.seas
      and follows(@world.living, old @world.living, old @world.seas))

  // The exhibit never sends a boat by itself.
  claim identical(@world, old @world) or @world.living.sent is none

  // For a minute after a key, it keeps a page open, and a history that has begun paused.
  claim if is_reading_time and (old @page) is not none {
    @page == old @page and identical(@world, old @world) and @age == old @age
  }

  claim if is_reading_time and not old @is_running and (old @world.number > 0 or old @age > 0) {
    not @is_running and identical(@world, old @world) and @age == old @age
  }

  // Every tick counts toward that minute, and after it time never stands still.
  claim starts_over or @idle == old @idle + tick
  claim if not is_reading_time and not starts_over {
    @is_running and @page is none and (@age > old @age or @world.number > old @world.number)
  }

  // It never takes the founder or the pause away from a visitor who's still there.
  claim if old @idle + tick < unattended_after {
    @chosen == old @chosen and @is_running == old @is_running
  }

  @idle += tick
  if @idle >= start_over_after { return @start_over() }
  if @idle >= play_on_after { (@page, @is_running) = (none, true) }
  if @page is not none { return }
  if @idle >= unattended_after { @play_unattended() }
  if not @is_running { return }
  if @age + 1 == ticks_per_generation { @next_generation() } else { @age += 1 }
}

// Starts a world that's waiting to begin, and moves on from a founder whose family has ended.
fn App.play_unattended(edit self) {
  if @world.number == 0 and @age == 0 { @is_running = true }

  family = @world.families[@chosen]
  if @is_running
      and family.fate == :ended
      and @world.number - family.since >= generations_of_mourning {
    founders = List.filled_by(population, founder => founder)
    ancestors = founders.filter(founder => @world.families[founder].fate != :ended)
    @chosen = @rng.choice(ancestors) else panic("the living descend from somebody")
  }
}

pub fn App.next_generation(edit self) {
  require @page is none

  @world.advance()
  @age = 0
}
