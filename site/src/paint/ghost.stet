// The ghost, a pale Douze who retraces a kept run.
import browser
import ../rules/mascot { Mascot }
import ./brush { Pen, placed, shape }
import ./chart { Chart, mascot_height }
import ./sprites { Plumage, paint_mascot }

const arrow = "M0 2l11 13H4v9h-8v-9h-7z"

pub fn paint_ghost(pen: Pen, chart: Chart, ghost: Mascot, seconds: F64) {
  pen.global_alpha = 0.7
  paint_mascot(pen, chart, ghost, seconds, plumage: :pale)
  pen.global_alpha = 1

  // No throw stretches a ghost.
  if chart.y(ghost.y) < mascot_height * chart.sprite_scale() {
    placed(
      pen,
      chart.x(ghost.x),
      0.0,
      chart.sprite_scale(),
      () => shape(pen, arrow, Plumage.pale.feathers),
    )
  }
}
