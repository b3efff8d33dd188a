// A game is a show, and a mascot that rides it.
import ./bars { all_bars, bar_of, stage_width }
import ./bouquets { Bouquet, hang_bouquets, rigging_height }
import ./contest { Contest, Seed }
import ./journey { Journey, Ride, Spot }
import ./mascot { Controls, Launch, Mascot, edge_margin }
import ./scoreboard { Award }
import ./show { Show }
import ./timetable { tick_seconds }

const starting_x = 3.5

// These are the things that happen which are worth a sound or a sparkle.
pub type Cue = called | awarded(Award) | thrown(Award, Launch) | caught(Spot) | hopped

pub type Game {
  pub readonly show: Show,
  pub readonly mascot: Mascot,
  pub readonly bouquets: List<Bouquet>,
  pub readonly journey: Journey,
}
  // The journey has a footprint for every fourth tick, from the first until now.
  claim @journey.path.size == @show.tick / 4 + 1
  claim every i, spot in @journey.path { spot.tick == 4 * i }
  // No more bouquets are caught than have been lowered.
  claim @journey.catches.size + @bouquets.size <= 6 * (@show.call() + 1)
  // No catch is dated in the future.
  claim every spot in @journey.catches { spot.tick <= @show.tick }

pub fn Game.new(seed: Seed) -> Game {
  claim identical(result.show, Show(Contest(seed))) and result.score() == 0
  claim identical(result.journey.path[0], Spot { tick: 0, x: result.mascot.x, y: result.mascot.y })

  mascot = Mascot { x: starting_x }
  var journey = Journey {}
  journey.follow(0, mascot)
  Game { show: Show(Contest(seed)), mascot, bouquets: hang_bouquets(seed, 0), journey }
}

pub fn Game.score(self) -> Int { @journey.catches.size }

spec fn unattended(show: Show) -> Show {
  var next = show
  _ = next.advance()
  next
}

// Only proofs call this. It's the game a tick later, or none if the tick never ends. It isn't a
// spec function, since one of those can't suppose that the tick does end.
pub fn advanced(game: Game, controls: Controls) -> Game? {
  var next = game
  _ = next.advance(controls)
  next
}

// Plays one tick.
pub fn Game.advance(edit self, controls: Controls) -> List<Cue> {
  // The show goes on just as it would with no mascot, wherever that stands and whatever is pressed.
  claim identical(@show, unattended(old @show))

  // Changes of rank are moving platforms. The mascot goes as far as its bar does, plus what it
  // runs.
  claim if not old @show.is_over()
      and old @mascot.motion is :standing(country) | :climbing(country) {
    slid = bar_of(@show, country).left - bar_of(old @show, country).left
    moved_to = old @mascot.x + slid + @mascot.speed * tick_seconds
    identical(@mascot.x, moved_to.clamp(edge_margin, stage_width - edge_margin))
  }

  // A new footprint is where the mascot is, and the earlier ones never change.
  claim every i, spot in @journey.path {
    if i < old @journey.path.size {
      identical(spot, (old @journey.path)[i])
    } else {
      identical(spot, Spot { tick: @show.tick, x: @mascot.x, y: @mascot.y })
    }
  }

  var cues = List<Cue>()
  if @show.is_over() { return cues }
  (bars_before, call_before) = (all_bars(@show), @show.call())
  landed = @show.advance()
  if @show.call() != call_before {
    @bouquets = hang_bouquets(@show.contest.seed, @show.call())
    cues.push(:called)
  }

  prove @journey.catches.size + @bouquets.size <= 6 * (@show.call() + 1)
  was_hopping = @mascot.motion == :hopping
  @mascot.advance(controls, bars_before, all_bars(@show))
  @journey.follow(@show.tick, @mascot)
  if @mascot.motion == :hopping and not was_hopping { cues.push(:hopped) }
  if landed is some(award) { cues.append(@land(award)) }
  cues.append(@catch_bouquets())
  cues
}

fn Game.land(edit self, award: Award) -> List<Cue> {
  launch = @mascot.catapult(bar_of(@show, award.to), award.points) else return [:awarded(award)]
  @journey.rides.push(Ride { tick: @show.tick, award })
  [:awarded(award), :thrown(award, launch)]
}

fn Game.catch_bouquets(edit self) -> List<Cue> {
  claim @journey.catches.size + @bouquets.size == old (@journey.catches.size + @bouquets.size)

  (mascot, rigging) = (@mascot, rigging_height(@show))
  caught = @bouquets
    .filter(bouquet => bouquet.is_reached_by(mascot, rigging))
    .map(bouquet => Spot { tick: @show.tick, x: bouquet.x, y: rigging + bouquet.above_leader })
  @bouquets.retain(bouquet => not bouquet.is_reached_by(mascot, rigging))
  @journey.catches.extend(caught)
  caught.map(spot => Cue.caught(spot))
}
