// The canvas, and the loop that plays and paints each frame.
import browser
import ./calm { keeps_still }
import ./controls
import ./paint/brush { Pen }
import ./paint/chart { Chart }
import ./paint/closing { closing_ceiling, paint_closing }
import ./paint/scene { live_ceiling, paint_live, with_room_for_play, with_room_for_replay }
import ./paint/sparkles { Sparkles }
import ./race
import ./rules/game { Game }
import ./rules/mascot { Mascot }
import ./rules/run { Run }
import ./rules/timetable { show_ticks }
import ./session
import ./sound
import ./tunes { tune_for }

// A frame that takes longer than this slows the show down, so that nobody misses a vote.
const longest_frame_ms = 250.0

// This is how quickly the axis stretches to a new ceiling.
const zoom_rate = 3.0

var ceiling = live_ceiling(session.game)
var sparkles = Sparkles()

live description = match session.replay {
  some(replay) => describe(replay.game, race.ghost)
  none => describe(session.game, if session.phase == :finished { none } else { race.ghost })
}

fn describe(game: Game, ghost: read Run?) -> Text {
  standings = game.show.board.rows.map(row => "{row.country.title} {row.total}")
  rival = ghost.map(run => "The ghost is {whereabouts(run.ghost_in(game.show))}. ") else ""
  "A bar chart: {standings.join(", ")}. {rival}Douze is {whereabouts(game.mascot)}."
}

fn whereabouts(mascot: Mascot) -> Text {
  match mascot.motion {
    :standing(country) => "standing on {country.title}"
    :climbing(country) => "climbing {country.title}"
    :hopping | :flying | :falling => "in the air"
  }
}

pub view Stage() {
  <canvas
    role="img"
    aria-label={@description}
    on.mount={await animate(element)}
    on.pointerdown={if event.button == 0 { controls.press_pointer(event.id, place_of(event)) }}
    on.pointermove={controls.move_pointer(event.id, place_of(event))}
  ></canvas>
}

// One game's confetti and cheers don't carry over to the next.
task clear_sparkles {
  restart on session.phase, session.seed

  @sparkles = Sparkles()
}

fn place_of(event: PointerEvent) -> F64 {
  Chart { width: event.width, height: event.height, ceiling: @ceiling }.places_at(event.x)
}

fn animate(canvas: HTMLCanvasElement) {
  var last_frame = await Window.next_frame()
  loop {
    now = await Window.next_frame()
    seconds = min(now - last_frame, longest_frame_ms) / 1000.0
    last_frame = now
    play(seconds)
    zoom(seconds)
    repaint(canvas)
  }
}

pub fn repaint(canvas: HTMLCanvasElement) {
  pen = canvas.get_context("2d") else return
  paint(pen, keep_in_view(fit(canvas, pen)))
}

fn play(seconds: F64) {
  if keeps_still(:scene) { return }
  @sparkles.advance(seconds)
  for cue in session.play(seconds) {
    @sparkles.celebrate(cue, session.game)
    sound.play(tune_for(cue, session.game.score()))
  }
}

fn zoom(seconds: F64) {
  wanted = if session.phase == :finished {
    closing_ceiling(session.game)
  } else {
    live_ceiling(session.game)
  }

  if keeps_still(:scene) {
    @ceiling = wanted
  } else {
    @ceiling += (wanted - @ceiling) * (1.0 - (-zoom_rate * seconds).exp())
  }
}

// The zoom lags, and the room that it leaves is in points, which may be too few pixels for Douze or
// a bouquet.
fn keep_in_view(chart: Chart) -> Chart {
  roomy = if session.phase == :finished {
    // An axis that keeps still has room for the whole journey, wherever the slider is.
    shown = if keeps_still(:scene) { show_ticks } else { session.traced }
    chart.with_room_at(session.game.journey.until(shown).peak())
  } else {
    with_room_for_play(chart, session.game)
  }

  @ceiling = roomy.ceiling
  roomy
}

fn paint(pen: Pen, chart: Chart) {
  if session.replay is some(replay) {
    seconds = if keeps_still(:decoration) { 0.0 } else { timetable.seconds(replay.game.show.tick) }
    roomy = with_room_for_replay(chart, replay.ending)
    paint_live(pen, roomy, replay.game, race.ghost, seconds, has_trails: true)
  } else if session.phase == :finished {
    paint_closing(pen, chart, session.game, session.traced)
  } else if keeps_still(:decoration) {
    paint_live(pen, chart, session.game, race.ghost, 0.0)
  } else {
    paint_live(pen, chart, session.game, race.ghost, timetable.seconds(session.game.show.tick))
    @sparkles.paint(pen, chart)
  }
}

// Gives the canvas one pixel for each of the screen's, while the pen goes on using CSS pixels.
fn fit(canvas: HTMLCanvasElement, pen: Pen) -> Chart {
  ratio = window.device_pixel_ratio
  chart = Chart {
    width: F64(canvas.client_width),
    height: F64(canvas.client_height),
    ceiling: @ceiling,
  }

  (width, height) =
    ((chart.width * ratio).ceil().to_int_clamped(), (chart.height * ratio).ceil().to_int_clamped())
  if canvas.width != width or canvas.height != height {
    canvas.width = width
    canvas.height = height
  }

  pen.set_transform(ratio, 0, 0, ratio, 0, 0)
  chart
}
