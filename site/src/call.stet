// The caption under the stage, which shows who's on the air and what they've awarded.
import ./flag { Flag }
import ./input/hop_button { HopButton }
import ./rules/ballot { scale }
import ./rules/clues
import ./rules/contest { ballot_count }
import ./rules/scoreboard { Award }
import ./session

live call = session.game.show.call()
live ballot = session.game.show.ballot()
live greeting = clues.greeting(session.game.show)
live announced: List<Award> = session.game.show.announced(@call)

pub view CallCaption() {
  <div class="call">
    <div class="caller" role="status">
      <Flag country={@ballot.voter}/>
      <div>
        <h2>
          "{@ballot.voter.title}'s {@ballot.round.title} "
          <small>"call {@call + 1} of {ballot_count}"</small>
        </h2>
        <p key={@call}>"“{@greeting}”"</p>
      </div>
    </div>
    <ol class="awards" aria-label="Awards" aria-live="polite">
      for i, points in scale key i {
        <li class.next={i == @announced.size}>
          <b>"{points}"</b>
          if @announced.get(i) is some(award) {
            <Flag country={award.to}/>
            <span class="sr-only">" to {award.to.title}"</span>
          }
        </li>
      }
    </ol>
    <HopButton/>
  </div>
}
