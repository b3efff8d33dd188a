// Confetti, petals and cheers. They're only for show, so the game never looks at them.
import browser
import math { tau }
import random { Rng }
import ../rules/bars { bar_of }
import ../rules/game { Cue, Game }
import ./brush { Pen, chalk, gold, label, oval }
import ./chart { Chart }

const lifetime = 1.1
const petal_colors: List<Text> = ["#ff5f8f", "#fff1f5", "#d98cff"]

// Each starts at a spot on the chart, and flies away from it at a speed in pixels a second.
data Speck { x: F64, y: F64, across: F64, up: F64, color: Text, age: F64 = 0.0 }
data Cheer { x: F64, y: F64, words: Text, age: F64 = 0.0 }

pub type Sparkles { rng: Rng, specks: List<Speck> = [], cheers: List<Cheer> = [] }

pub fn Sparkles.new() -> Sparkles { Sparkles { rng: random.new(12) } }

pub fn Sparkles.celebrate(edit self, cue: Cue, game: Game) {
  match cue {
    :awarded(award) => {
      bar = bar_of(game.show, award.to)
      colors: List<Text> = [award.to.color, gold, chalk]
      @burst(bar.middle(), bar.height, 5 * award.points, 120.0 + 30.0 * F64(award.points), colors)
    }
    :thrown(_, :timed) => @cheer(game, "Perfect hop!")
    :thrown(award, :plain) => if award.points == 12 { @cheer(game, "Douze points!") }
    :caught(spot) => @burst(spot.x, spot.y, 14, 190.0, petal_colors)
    :called | :hopped => return
  }
}

fn Sparkles.burst(edit self, x: F64, y: F64, count: Int, top_speed: F64, colors: [Text]) {
  for i in 0..count {
    (angle, speed) = (tau * @rng.float(), top_speed * @rng.float().sqrt())
    (across, up) = (speed * angle.cos() * 0.6, speed * angle.sin().abs())
    @specks.push(Speck { x, y, across, up, color: colors[i % colors.size] })
  }
}

// The words are centered at least a place in from each edge. On a narrow phone that isn't enough,
// and a cheer over the last bar is cut off.
fn Sparkles.cheer(edit self, game: Game, words: Str) {
  @cheers.push(Cheer { x: game.mascot.x.clamp(1.0, 7.0), y: game.mascot.y + 18.0, words })
}

pub fn Sparkles.advance(edit self, seconds: F64) {
  for edit speck in @specks { speck.age += seconds }
  for edit cheer in @cheers { cheer.age += seconds }
  @specks.retain(speck => speck.age < lifetime)
  @cheers.retain(cheer => cheer.age < lifetime)
}

pub fn Sparkles.paint(self, pen: Pen, chart: Chart) {
  scale = chart.sprite_scale()
  for speck in @specks {
    pen.global_alpha = opacity(speck.age)
    x = chart.x(speck.x) + scale * speck.across * speck.age
    y = chart.y(speck.y) - scale * (speck.up - 260.0 * speck.age) * speck.age
    oval(pen, x, y, 4.0 * scale, 2.0 * scale, speck.color, tilt: speck.across + 9.0 * speck.age)
  }

  for cheer in @cheers {
    pen.global_alpha = opacity(cheer.age)
    label(
      pen,
      cheer.words,
      chart.x(cheer.x),
      chart.y(cheer.y) - 30.0 * cheer.age,
      22.0 * scale,
      gold,
    )
  }

  pen.global_alpha = 1
}

fn opacity(age: F64) -> F64 { 1.0 - (age / lifetime).powi(3) }
