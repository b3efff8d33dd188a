// The state of the page: which contest is on, and how far its game has got.
import router
import ./input/controls
import ./race
import ./rules/autopilot { autopilot }
import ./rules/calendar { rehearsal_seed, seed_of_day }
import ./rules/contest { Seed, max_seed }
import ./rules/game { Cue, Game }
import ./rules/mascot { Controls }
import ./rules/replay { Tape }
import ./rules/run { Run }
import ./rules/timetable { call_ticks }
import ./saving
import ./scene

pub type Phase = rehearsing | playing | paused | finished

pub var seed = seed_in_address() else seed_of_day(Clock.now().ms() / 24h.ms())
pub var phase = Phase.rehearsing
pub var game = rehearsal(@seed)

pub live best = saving.records.best(@seed)

// This is what the player had to beat in the game that has just ended.
pub var earlier_best: Int? = none

// The show's calls are replayed from this.
pub var tape = Tape()

fn seed_in_address() -> Seed? { Seed.of(try (try router.query("contest")).to_int()) }

// The rehearsal is another contest, so that it spoils nothing. It's joined once the bars have
// grown.
fn rehearsal(real_seed: Seed) -> Game {
  var practice = Game(rehearsal_seed(real_seed))
  while practice.show.tick < call_ticks * 9 / 2 { _ = practice.advance(autopilot(practice)) }

  practice
}

pub fn choose_new_contest() {
  // Counting on from this contest means that it can't be drawn again.
  @seed = (@seed + Random.below(max_seed - 1)) % max_seed + 1
  router.replace("?contest={@seed}")
  rehearse()
}

pub fn rehearse() {
  @game = rehearsal(@seed)
  @phase = :rehearsing
  race.drop_rival()
  scene.go_live()
}

pub fn start() {
  @game = Game(@seed)
  @tape = Tape()
  @phase = :playing
  controls.forget_hop()
  race.choose_rival()
  scene.go_live()
}

pub fn pause() {
  if @phase == :playing { @phase = :paused }
}

pub fn resume() {
  if @phase == :paused { @phase = :playing }
}

// Plays this many ticks of the show or the rehearsal, and returns what happened in them.
pub fn play(ticks: Int) -> List<Cue> {
  var cues = List<Cue>()
  for _ in 0..ticks {
    pressed = next_controls()
    if @phase == :playing { @tape.record(@game, pressed) }
    cues.append(@game.advance(pressed))
  }

  if @game.show.is_over() { close_show() }
  cues
}

fn next_controls() -> Controls {
  if @phase == :playing { controls.take_controls(@game.mascot) } else { autopilot(@game) }
}

fn close_show() {
  if @phase == :rehearsing { return rehearse() }
  @earlier_best = saving.keep(Run(@game))
  @phase = :finished
  scene.unroll_journey()
}
