// The opening screen, which surrounds a rehearsal.
import ./race { GhostSwitch }
import ./session
import ./sound

fn start_with_sound() {
  sound.wake()
  session.start()
}

pub view StartBar() {
  <div class="start-bar" class.has-switch={race.has_kept_run}>
    <div>
      <h2>"Contest no. {session.seed}"</h2>
      <p class="muted">
        match session.best {
          some(best) => "Your best here is {best.with_noun("bouquet", "bouquets")}."
          none => "That's just a rehearsal. The show lasts 3 minutes."
        }
      </p>
    </div>
    if race.has_kept_run { <GhostSwitch/> }
    <button on.click={session.choose_new_contest()}>"New contest"</button>
    <button class="primary" autofocus on.click={start_with_sound()}>"Start the show"</button>
  </div>
}

pub view Instructions() {
  <h2>"The votes are in. Hold on tight."</h2>
  <p>
    "You're Douze, the contest's canary. You can't fly, and the bouquets hang far above the leader."
  </p>
  <ol class="steps">
    <li>
      <strong>"Stand where the points will land. "</strong>
      "The bar leaps and throws you. A twelve throws you highest."
    </li>
    <li>
      <strong>"Learn who likes whom. "</strong>
      "Five countries favor their neighbors, and three their faraway friends. Their greetings give them away, a green house marks the voter's neighbors, and everyone votes twice."
    </li>
    <li>
      <strong>"Hop just before they land. "</strong>
      "You'll go higher still. Then steer through the flowers."
    </li>
  </ol>
  <p class="by-touch">"Hold a finger on the stage, and Douze runs to it."</p>
  <dl class="keys">
    <dt>"Run"</dt>
    <dd><kbd>"←"</kbd>" "<kbd>"→"</kbd>" or hold on the stage"</dd>
    <dt>"Hop"</dt>
    <dd><kbd>"Space"</kbd>" or "<kbd>"↑"</kbd></dd>
    <dt>"Pause"</dt>
    <dd><kbd>"P"</kbd>" or "<kbd>"Esc"</kbd></dd>
  </dl>
}
