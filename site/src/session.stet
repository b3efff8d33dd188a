// The state of the page: which contest is on, and how far its game has got.
import router
import ./calm { keeps_still }
import ./controls
import ./race
import ./rules/autopilot { autopilot }
import ./rules/calendar { rehearsal_seed, seed_of_day }
import ./rules/contest { Seed, max_seed }
import ./rules/game { Cue, Game }
import ./rules/mascot { Controls }
import ./rules/replay { Replay, Tape, last_offset }
import ./rules/run { Run }
import ./rules/timetable { Call, Tick, call_ticks, show_ticks, tick_seconds }
import ./saving

const unrolling_ms = 8000.0

pub type Phase = rehearsing | playing | paused | finished

pub var seed = seed_in_address() else seed_of_day(Clock.now().ms() / 24h.ms())
pub var phase = Phase.rehearsing
pub var game = rehearsal(@seed)

pub live best = saving.records.best(@seed)

// This is what the player had to beat in the game that has just ended.
pub var earlier_best: Int? = none

// The closing chart draws the journey as far as this tick.
pub var traced: Tick = 0

// After the show, a replay of one call may take the closing chart's place.
var tape = Tape()
pub var replay: Replay? = none
pub live replayed_call = @replay?.game.show.call()
var is_replay_running = false

// This is the time that has passed but doesn't yet make a whole tick.
var spare_seconds = 0.0

fn seed_in_address() -> Seed? { Seed.of(try (try router.query("contest")).to_int()) }

// The rehearsal is another contest, so that it spoils nothing. It's joined once the bars have
// grown.
fn rehearsal(real_seed: Seed) -> Game {
  var practice = Game(rehearsal_seed(real_seed))
  while practice.show.tick < call_ticks * 9 / 2 { _ = practice.advance(autopilot(practice)) }

  practice
}

pub fn choose_new_contest() {
  // Counting on from this contest means that it can't be drawn again.
  @seed = (@seed + Random.below(max_seed - 1)) % max_seed + 1
  router.replace("?contest={@seed}")
  rehearse()
}

pub fn rehearse() {
  @game = rehearsal(@seed)
  race.drop_rival()
  @replay = none
  @phase = :rehearsing
}

pub fn start() {
  controls.forget_hop()
  @game = Game(@seed)
  @tape = Tape()
  @replay = none
  race.choose_rival()
  @phase = :playing
}

pub fn pause() {
  if @phase == :playing { @phase = :paused }
}

pub fn resume() {
  if @phase == :paused { @phase = :playing }
}

// Nobody is watching the votes.
task pause_when_away {
  loop {
    await Window.wait_for(["blur", "visibilitychange"])
    pause()
  }
}

// Lets this much time pass, and returns what happened in it.
pub fn play(seconds: F64) -> List<Cue> {
  var cues = List<Cue>()
  if @phase == :finished { run_replay(seconds) }
  if @phase is :paused | :finished { return cues }
  @spare_seconds += seconds
  while @spare_seconds >= tick_seconds {
    @spare_seconds -= tick_seconds
    pressed = next_controls()
    if @phase == :playing { @tape.record(@game, pressed) }
    cues.append(@game.advance(pressed))
  }

  if @game.show.is_over() { close_show() }
  cues
}

fn next_controls() -> Controls {
  if @phase == :playing { controls.take_controls(@game.mascot) } else { autopilot(@game) }
}

fn close_show() {
  if @phase == :rehearsing { return rehearse() }
  @earlier_best = saving.keep(Run(@game))
  @phase = :finished
  unroll_journey()
}

action unroll_journey() {
  restart if running

  @traced = unrolled(0.0)
  began = await Window.next_frame()
  while @traced < show_ticks { @traced = unrolled((await Window.next_frame()) - began) }
}

fn unrolled(elapsed_ms: F64) -> Tick {
  if keeps_still(:scene) { return show_ticks }
  (elapsed_ms / unrolling_ms * F64(show_ticks)).to_int_clamped(0, show_ticks)
}

pub fn trace_to(tick: Tick) {
  unroll_journey.stop()
  @replay = none
  @traced = tick
}

pub fn replay_call(call: Call) {
  unroll_journey.stop()
  @replay = Replay(@tape, call)
  @is_replay_running = not keeps_still(:scene)
}

// The end of the twelve seconds is shown as the call's last tick, and not as the next one's first.
pub fn stop_replay_at(offset: Int) {
  @is_replay_running = false
  if edit @replay is some(shown) { shown.seek(min(offset, last_offset)) }
}

// It gives no cues, so it's silent.
fn run_replay(seconds: F64) {
  if not @is_replay_running { return }
  if edit @replay is some(shown) {
    @spare_seconds += seconds
    while @spare_seconds >= tick_seconds {
      @spare_seconds -= tick_seconds
      if shown.offset < last_offset { shown.seek(shown.offset + 1) }
    }
  }
}
