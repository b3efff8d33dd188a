// Riding the Scoreboard: a game that's played on a song contest's live bar chart.
import icons { Icon }
import widgets/dialog
import widgets/toasts
import ./account { AccountSoFar }
import ./call { CallCaption }
import ./input/controls
import ./notebook { Notebook }
import ./paint/brush { CanvasLettering, Lettering }
import ./race { GhostSwitch }
import ./results { Results, Retrace }
import ./session
import ./sound { SoundButton }
import ./stage { Stage }
import ./welcome { Instructions, StartBar }

with Lettering = CanvasLettering {}

view Page() {
  <main
    id="studio"
    class="studio dark {session.phase.name}"
    on.mount={controls.watch()}
    on.keydown={controls.press_key(event)}
  >
    <Header/>
    <div id="stage" class="stage"><Stage/></div>
    <div class="caption">
      match session.phase {
        :rehearsing => <StartBar/>
        :playing | :paused => <CallCaption/>
        :finished => <Retrace/>
      }
    </div>
    <aside class="panel">
      match session.phase {
        :rehearsing => <Instructions/>
        :playing | :paused => <Notebook/>
        :finished => <Results/>
      }
    </aside>
    if session.phase == :paused { <PauseDialog/> }
    <toasts.ToastList/>
  </main>
}

// On a phone, the buttons that lead from one phase to the next may be well below the stage.
task show_stage {
  restart on session.phase

  await next_draw()
  Window.scroll_to("studio")
}

view Header() {
  <header>
    <h1>"Riding the Scoreboard"</h1>
    if session.phase is :playing | :paused {
      <div class="tally">
        <p class="score">
          <Icon name={icons.flower_2}/>{session.game.score().with_noun("bouquet", "bouquets")}
        </p>
        if race.pace is some(lead) { <Pace lead={lead}/> }
      </div>
      <button class="icon ghost" aria-label="Pause" on.click={session.pause()}>
        <Icon name={icons.pause}/>
      </button>
    }
    <SoundButton/>
  </header>
}

view Pace(lead: Int) {
  <p class="pace" class.ahead={lead > 0} class.behind={lead < 0}>
    if lead > 0 { "{lead} ahead" } else if lead < 0 { "{-lead} behind" } else { "level" }
  </p>
}

// A keydown never leaves a dialog, so this has to listen for itself.
view PauseDialog() {
  <dialog.Dialog
    aria-label="Paused"
    on.close={session.resume()}
    on.keydown={controls.press_key(event)}
  >
    <h2>"We'll be right back"</h2>
    <p>"The show is paused."</p>
    <div class="row">
      <button class="primary" autofocus on.click={session.resume()}>"Resume"</button>
      <button on.click={session.start()}>"Start over"</button>
      <button on.click={session.rehearse()}>"Leave"</button>
      if race.rival is not none { <GhostSwitch/> }
    </div>
    <AccountSoFar/>
  </dialog.Dialog>
}
