// What's on the stage, and how it moves on as time passes.
import ./calm { keeps_still }
import ./rules/game { Cue }
import ./rules/replay { Offset, Replay, last_offset }
import ./rules/timetable { Call, Tick, show_ticks, tick_seconds }
import ./session

const unrolling_ms = 8000.0

// A rehearsal or a show is live. After a show comes its closing chart, which a replay of one call
// may cover.
pub type Scene = live | closing | replay(Playback)

pub data Playback { replay: Replay, is_running: Bool }

pub var current = Scene.live

// The closing chart draws the journey as far as this tick, which it keeps beneath a replay.
pub var traced: Tick = 0

pub live replayed_call: Call? = if @current is :replay(playback) {
  playback.replay.game.show.call()
} else {
  none
}

pub live replay_offset: Offset? = if @current is :replay(playback) {
  playback.replay.offset
} else {
  none
}

// This is the time that has passed but doesn't yet make a whole tick.
var spare_seconds = 0.0

// Lets this much time pass, and returns what happened in it. A replay gives no cues, so it's
// silent.
pub fn play(seconds: F64) -> List<Cue> {
  if @current is :live and session.phase != :paused { return session.play(ticks_in(seconds)) }
  if edit @current is :replay(playback) and playback.is_running {
    playback.wind_to(playback.replay.offset + ticks_in(seconds))
  }

  []
}

fn ticks_in(seconds: F64) -> Int {
  var ticks = 0
  @spare_seconds += seconds
  while @spare_seconds >= tick_seconds {
    @spare_seconds -= tick_seconds
    ticks += 1
  }

  ticks
}

pub fn go_live() {
  unroll_journey.stop()
  @current = :live
}

pub action unroll_journey() {
  restart if running

  (@current, @traced) = (:closing, unrolled(0.0))
  began = await Window.next_frame()
  while @traced < show_ticks { @traced = unrolled((await Window.next_frame()) - began) }
}

fn unrolled(elapsed_ms: F64) -> Tick {
  if keeps_still(:scene) { return show_ticks }
  (elapsed_ms / unrolling_ms * F64(show_ticks)).to_int_clamped(0, show_ticks)
}

pub fn trace_to(tick: Tick) {
  unroll_journey.stop()
  (@current, @traced) = (:closing, tick)
}

pub fn replay_call(call: Call) {
  unroll_journey.stop()
  @current =
    :replay(Playback { replay: Replay(session.tape, call), is_running: not keeps_still(:scene) })
}

pub fn stop_replay_at(offset: Int) {
  if edit @current is :replay(playback) {
    playback.is_running = false
    playback.wind_to(offset)
  }
}

// The end of the twelve seconds is shown as the call's last tick, and not as the next one's first.
fn Playback.wind_to(edit self, offset: Int) { @replay.seek(min(offset, last_offset)) }
