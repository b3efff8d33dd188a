// The mascot and the bouquets.
import browser
import ../rules/bouquets { rigging_height }
import ../rules/game { Game }
import ../rules/mascot { Mascot }
import ./brush { Pen, chalk, dot, faded, gold, ink, line, oval, placed, shape }
import ./chart { Chart }

pub table Plumage | feathers: Str | wing: Str | beak: Str | cheek: Str | tie: Str {
  bright          | "#ffe14a"     | "#f5b81c" | "#ff8a2b" | "#ffab7a"  | "#e8256d"
  pale            | "#e4f1ff"     | "#b9cdf2" | "#9db4e6" | "#cfdcf7"  | "#8a9bd8"
}

const blooms = ["#ff5f8f", "#fff1f5", "#ffb347", "#d98cff"]

// Douze is a canary in a bow tie, who is drawn with her feet at the origin.
pub fn paint_mascot(
  pen: Pen,
  chart: Chart,
  mascot: Mascot,
  seconds: F64,
  plumage: Plumage = :bright,
) {
  placed(pen, chart.x(mascot.x), chart.y(mascot.y), chart.sprite_scale(), () => {
    is_airborne = mascot.motion is :hopping | :flying | :falling
    is_busy = mascot.speed.abs() > 0.3 or mascot.motion is :climbing(_)
    stretch = 1.0 + min(mascot.rise.abs() / 900.0, 0.2) + 0.02 * (seconds * 6.0).sin()
    pen.rotate(mascot.speed * 0.05)
    pen.scale(1.0 / stretch, stretch)
    paint_legs(pen, plumage, if is_busy { 4.0 * (seconds * 26.0).sin() } else { 0.0 })
    paint_body(pen, plumage, if is_airborne { 1.9 + 0.6 * (seconds * 30.0).sin() } else { 0.35 })
    paint_face(pen, plumage, mascot.speed * 1.2)
  })
}

fn paint_legs(pen: Pen, plumage: Plumage, stride: F64) {
  for side in [-1.0, 1.0] {
    foot = side * (4.5 + stride)
    line(pen, (side * 4.0, -8.0), (foot, -1.0), plumage.beak, width: 2.2)
    oval(pen, foot, -1.2, 3.6, 1.6, plumage.beak)
  }
}

// The wings are raised from her sides by this many radians.
fn paint_body(pen: Pen, plumage: Plumage, flap: F64) {
  for side in [-1.0, 1.0] {
    oval(
      pen,
      side * (12.0 + 6.0 * flap.sin()),
      -20.0 + 6.0 * flap.cos(),
      4.0,
      8.0,
      plumage.wing,
      tilt: -side * flap,
    )
  }

  shape(pen, "M-3-32q-5-8 0-8 2 2 3 5 1-7 5-6 1 3-2 9z", plumage.feathers)
  dot(pen, 0.0, -20.0, 15.2, ink)
  dot(pen, 0.0, -20.0, 14.0, plumage.feathers)
}

fn paint_face(pen: Pen, plumage: Plumage, glance: F64) {
  placed(pen, glance, -22.0, 1.0, () => {
    for side in [-1.0, 1.0] {
      dot(pen, side * 5.0, -2.0, 2.3, ink)
      dot(pen, side * 5.0 + 0.7, -2.8, 0.8, chalk)
      dot(pen, side * 8.0, 3.0, 2.2, plumage.cheek)
    }

    shape(pen, "M-3 1h6L0 5.5z", plumage.beak)
    shape(pen, "M0 11l-6-3.5v7zM0 11l6-3.5v7z", plumage.tie)
  })
}

pub fn paint_hanging_bouquets(pen: Pen, chart: Chart, game: Game, seconds: F64) {
  rigging = rigging_height(game.show)
  for bouquet in game.bouquets {
    (x, y) = (chart.x(bouquet.x), chart.y(rigging + bouquet.above_leader))
    line(pen, (x, 0.0), (x, y), faded(gold, 0.3))
    placed(pen, x, y, chart.sprite_scale(), () => {
      pen.rotate(0.18 * (seconds * 2.2 + bouquet.x * 5.0).sin())
      paint_bouquet(pen, bouquet.x)
    })
  }
}

// It's drawn around the origin. Its place along the stage picks the colors of its flowers.
pub fn paint_bouquet(pen: Pen, x: F64) {
  first_color = (x * 10.0).to_int_clamped()
  shape(pen, "M0 2Q-17 2-18-9-6-9 0 2zM0 2Q17 2 18-9 6-9 0 2z", "#45c97a")
  shape(pen, "M-11-2h22L2 19h-4z", "#f3dfc1")
  shape(pen, "M0 12l-7-4v8zM0 12l7-4v8z", "#e8256d")
  for i, (across, up) in [(0.0, -12.0), (-7.5, -6.0), (7.5, -6.0), (0.0, -2.5)] {
    dot(pen, across, up, 5.6, blooms[(first_color + i) % blooms.size])
    dot(pen, across, up, 1.8, "#b0265f")
  }
}
