// The canvas, and the loop that plays and paints each frame.
import browser
import ./calm { keeps_still }
import ./input/pointers
import ./paint/brush { Pen }
import ./paint/chart { Chart }
import ./paint/closing { closing_ceiling, paint_closing }
import ./paint/layers {
  live_ceiling, paint_live, paint_replay, with_room_for_play, with_room_for_replay,
}
import ./paint/sparkles { Sparkles }
import ./race
import ./rules/game { Game }
import ./rules/mascot { Mascot }
import ./rules/run { Run }
import ./rules/timetable { show_ticks }
import ./scene
import ./session
import ./sound
import ./tunes { tune_for }

// A frame that takes longer than this slows the show down, so that nobody misses a vote.
const longest_frame_ms = 250.0

// This is how quickly the axis stretches to a new ceiling.
const zoom_rate = 3.0

var ceiling = live_ceiling(session.game)
var sparkles = Sparkles()

live description = match scene.current {
  :live => describe(session.game, race.ghost)
  :closing => describe(session.game, none)
  :replay(playback) => describe(playback.replay.game, race.ghost)
}

fn describe(game: Game, ghost: read Run?) -> Text {
  standings = game.show.board.rows.map(row => "{row.country.title} {row.total}")
  rival = ghost.map(run => "The ghost is {whereabouts(run.ghost_in(game.show))}. ") else ""
  "A bar chart: {standings.join(", ")}. {rival}Douze is {whereabouts(game.mascot)}."
}

fn whereabouts(mascot: Mascot) -> Text {
  match mascot.motion {
    :standing(country) => "standing on {country.title}"
    :climbing(country) => "climbing {country.title}"
    :hopping | :flying | :falling => "in the air"
  }
}

pub view Stage() {
  <canvas
    role="img"
    aria-label={@description}
    on.mount={await animate(element)}
    on.pointerdown={if event.button == 0 { pointers.hold_on_stage(event.id, place_of(event)) }}
    on.pointermove={pointers.move_on_stage(event.id, place_of(event))}
  ></canvas>
}

// One game's confetti and cheers don't carry over to the next.
task clear_sparkles {
  restart on session.phase, session.seed

  @sparkles = Sparkles()
}

fn place_of(event: PointerEvent) -> F64 {
  Chart { width: event.width, height: event.height, ceiling: @ceiling }.places_at(event.x)
}

fn animate(canvas: HTMLCanvasElement) {
  var last_frame = await Window.next_frame()
  loop {
    now = await Window.next_frame()
    seconds = min(now - last_frame, longest_frame_ms) / 1000.0
    last_frame = now
    play(seconds)
    zoom(seconds)
    repaint(canvas)
  }
}

pub fn repaint(canvas: HTMLCanvasElement) {
  pen = canvas.get_context("2d") else return
  paint(pen, fit(canvas, pen))
}

fn play(seconds: F64) {
  if keeps_still(:scene) { return }
  @sparkles.advance(seconds)
  for cue in scene.play(seconds) {
    @sparkles.celebrate(cue, session.game)
    sound.play(tune_for(cue, session.game.score()))
  }
}

fn zoom(seconds: F64) {
  wanted = match scene.current {
    :live => live_ceiling(session.game)
    :closing | :replay(_) => closing_ceiling(session.game)
  }

  if keeps_still(:scene) {
    @ceiling = wanted
  } else {
    @ceiling += (wanted - @ceiling) * (1.0 - (-zoom_rate * seconds).exp())
  }
}

fn paint(pen: Pen, chart: Chart) {
  match scene.current {
    :live => {
      roomy = keep_axis(with_room_for_play(chart, session.game))
      paint_live(pen, roomy, session.game, race.ghost, decoration_time(session.game))
      if not keeps_still(:decoration) { @sparkles.paint(pen, roomy) }
    }
    :closing => {
      roomy = keep_axis(with_room_for_journey(chart))
      paint_closing(pen, roomy, session.game, scene.traced)
    }
    :replay(playback) => {
      // A replay has an axis of its own. What comes next goes on from the closing chart's.
      _ = keep_axis(with_room_for_journey(chart))
      (game, roomy) = (playback.replay.game, with_room_for_replay(chart, playback.replay.ending))
      paint_replay(pen, roomy, game, race.ghost, decoration_time(game))
    }
  }
}

// The zoom lags, and the room that it leaves is in points, which may be too few pixels for Douze or
// a bouquet. So each frame makes the room that it needs, and the zoom goes on from there.
fn keep_axis(chart: Chart) -> Chart {
  @ceiling = chart.ceiling
  chart
}

// An axis that keeps still has room for the whole journey, wherever the slider is.
fn with_room_for_journey(chart: Chart) -> Chart {
  shown = if keeps_still(:scene) { show_ticks } else { scene.traced }
  chart.with_room_at(session.game.journey.until(shown).peak())
}

fn decoration_time(game: Game) -> F64 {
  if keeps_still(:decoration) { 0.0 } else { timetable.seconds(game.show.tick) }
}

// Gives the canvas one pixel for each of the screen's, while the pen goes on using CSS pixels.
fn fit(canvas: HTMLCanvasElement, pen: Pen) -> Chart {
  ratio = window.device_pixel_ratio
  chart = Chart {
    width: F64(canvas.client_width),
    height: F64(canvas.client_height),
    ceiling: @ceiling,
  }

  (width, height) =
    ((chart.width * ratio).ceil().to_int_clamped(), (chart.height * ratio).ceil().to_int_clamped())
  if canvas.width != width or canvas.height != height {
    canvas.width = width
    canvas.height = height
  }

  pen.set_transform(ratio, 0, 0, ratio, 0, 0)
  chart
}
