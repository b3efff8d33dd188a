// A replay plays a call again with the controls that were used, so it can't tell another story.
import ./game { Game, advanced }
import ./mascot { Controls }
import ./timetable { Call, call_ticks }

// This is the game as a call opened, and the controls of each tick since.
data Reel { opening: Game, moves: List<Controls> = [] }

pub type Tape { reels: List<Reel> = [] }

pub fn Tape.new() -> Tape { Tape {} }

// Takes each tick of a game, from the first, just before it's played with these controls.
pub fn Tape.record(edit self, game: Game, controls: Controls) {
  if game.show.is_over() { return }
  if game.show.tick % call_ticks == 0 { @reels.push(Reel { opening: game }) }
  @reels[game.show.call()].moves.push(controls)
}

// The tick after this belongs to the next call.
pub const last_offset = call_ticks - 1

// An offset is a number of ticks into a call.
pub type Offset = Int where 0 <= it <= last_offset

pub type Replay {
  reel: Reel,
  pub readonly offset: Offset,
  pub readonly game: Game,
  pub readonly ending: Game,
}
  // However it has been wound, it has the game that the recorded controls lead to.
  claim @offset <= @reel.moves.size
  claim identical(some(@game), played(@reel.opening, @reel.moves[..@offset]))

spec fn played(opening: Game, moves: [Controls]) -> Game? {
  controls = moves.last() else return opening
  advanced(try played(opening, moves[..moves.size - 1]), controls)
}

pub fn Replay.new(tape: Tape, call: Call) -> Replay {
  claim result.offset == 0 and identical(result.reel, tape.reels[call])

  reel = tape.reels[call]
  var ending = reel.opening
  for controls in reel.moves[..last_offset] { _ = ending.advance(controls) }

  Replay { reel, offset: 0, game: reel.opening, ending }
}

pub fn Replay.seek(edit self, offset: Offset) {
  claim @offset == offset and identical(@reel, old @reel)

  if offset < @offset { (@offset, @game) = (0, @reel.opening) }
  while @offset < offset {
    _ = @game.advance(@reel.moves[@offset])
    @offset += 1
  }
}
