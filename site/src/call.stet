// The caption under the stage, which shows who's on the air and what they've awarded.
import ./input/controls
import ./flag { Flag }
import ./input/presses { longest_click_delay }
import ./rules/ballot { scale }
import ./rules/clues
import ./rules/contest { ballot_count }
import ./rules/scoreboard { Award }
import ./session

live call = session.game.show.call()
live ballot = session.game.show.ballot()
live greeting = clues.greeting(session.game.show)
live announced: List<Award> = session.game.show.announced(@call)

pub view Call() {
  <div class="call">
    <div class="caller" role="status">
      <Flag country={@ballot.voter}/>
      <div>
        <h2>
          "{@ballot.voter.title}'s {@ballot.round.title} "
          <small>"call {@call + 1} of {ballot_count}"</small>
        </h2>
        <p key={@call}>"“{@greeting}”"</p>
      </div>
    </div>
    <ol class="awards" aria-label="Awards" aria-live="polite">
      for i, points in scale key i {
        <li class.next={i == @announced.size}>
          <b>"{points}"</b>
          if @announced.get(i) is some(award) {
            <Flag country={award.to}/>
            <span class="sr-only">" to {award.to.title}"</span>
          }
        </li>
      }
    </ol>
    <HopButton/>
  </div>
}

// A pointer hops as it goes down, since a second finger makes no click. Any other press is a click.
view HopButton() {
  var lifted_at: F64? = none

  <button
    class="hop primary"
    on.pointerdown={controls.hop()}
    on.pointerup={@lifted_at = event.time_stamp}
    on.click={
      // A key's click has no count. An assistive tool's may have one, but no pointer has lifted.
      follows_lift =
        @lifted_at is some(time) and event.time_stamp - time < F64(longest_click_delay.ms())
      if event.click_count == 0 or not follows_lift { controls.hop() }
    }
    // Enter would click at each repeat. Space has hopped already, and may click as it's let go.
    on.keydown={if event.key == "Enter" and event.repeat { event.prevent_default() }}
    on.keyup={if event.code == "Space" { event.prevent_default() }}
  >
    "Hop"
  </button>
}
