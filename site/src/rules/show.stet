// The broadcast, which announces a contest's awards one at a time. It knows nothing of the mascot.
import ./ballot { Ballot, scale }
import ./contest { Contest, ballot_count }
import ./countries { Country }
import ./scoreboard { Award, Scoreboard }
import ./timetable { Tick, call_at, landing_tick, show_ticks }

pub const award_count = ballot_count * scale.size

pub type Show {
  pub readonly contest: Contest,
  pub readonly tick: Tick,
  pub readonly board: Scoreboard,
  // This is the board before the latest award, which is where the bars move from.
  pub readonly earlier_board: Scoreboard,
}
  // The board holds the contest's own awards, in order.
  claim @board.awards.size <= award_count
  claim every call, ballot in @contest.ballots {
    every i, award in ballot.awards {
      number = call * scale.size + i
      if number < @board.awards.size { @board.awards[number] == award }
    }
  }
  // It holds just those whose time has come, so none is early, late or lost.
  claim every number in 0..award_count {
    (number < @board.awards.size) == (landing_tick(number) <= @tick)
  }
  // The bars move from where they stood just one award ago.
  claim @earlier_board.awards == @board.awards[..max(@board.awards.size - 1, 0)]
  // Tied countries stand in the order that they had then.
  claim every a: Country {
    every b: Country {
      if @board.total(a) == @board.total(b) and @earlier_board.place(a) < @earlier_board.place(b) {
        @board.place(a) < @board.place(b)
      }
    }
  }

fn nth_award(contest: Contest, number: Size) -> Award {
  contest.ballots[number / scale.size].awards[number % scale.size]
}

pub fn Show.new(contest: Contest) -> Show {
  claim identical(result.contest, contest) and result.tick == 0

  Show { contest, tick: 0, board: Scoreboard(), earlier_board: Scoreboard() }
}

// Moves on by a tick, and returns the award that lands on it, if one does.
pub fn Show.advance(edit self) -> Award? {
  claim identical(@contest, old @contest)
  claim @tick == min(old @tick + 1, show_ticks)
  claim if @is_over() { @board.awards.size == award_count }

  // Only an award changes the board, and the one that's returned is the one that landed.
  claim match result {
    some(award) =>
      @board.awards == old @board.awards + [award] and identical(@earlier_board, old @board)
    none => identical(@board, old @board) and identical(@earlier_board, old @earlier_board)
  }

  if @is_over() { return none }
  @tick += 1
  number = @board.awards.size
  if @tick < landing_tick(number) { return none }
  award = nth_award(@contest, number)
  @earlier_board = @board
  @board.give(award)
  award
}

pub fn Show.is_over(self) -> Bool { @tick == show_ticks }

pub fn Show.call(self) -> Int { call_at(@tick) }

pub fn Show.ballot(self) -> Ballot { @contest.ballots[@call()] }

// These are the awards of one call that have landed so far.
pub fn Show.announced(self, call: Size) -> [Award] {
  claim if call < ballot_count { result == @contest.ballots[call].awards[..result.size] }
  claim every award in result { @board.awards.has(award) }
  claim if call < ballot_count {
    every i in 0..scale.size {
      (i < result.size) == (call * scale.size + i < @board.awards.size)
    }
  }

  landed = @board.awards.size
  @board.awards[min(call * scale.size, landed)..min((call + 1) * scale.size, landed)]
}

// This is none once the country that's on the air has given its twelve.
pub fn Show.next_award(self) -> Award? { @ballot().awards.get(@announced(@call()).size) }

pub fn Show.ticks_to_next_award(self) -> Int { landing_tick(@board.awards.size) - @tick }

pub fn Show.ticks_since_award(self) -> Int {
  if @board.awards.is_empty() { @tick } else { @tick - landing_tick(@board.awards.size - 1) }
}
