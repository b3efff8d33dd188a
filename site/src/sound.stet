// Plays the tunes through Web Audio, and has the button that silences them.
import browser
import icons { Icon }
import storage
import ./rules/timetable { ticks_per_second }
import ./session
import ./tunes { Tone, bass_tone, fanfare }

live is_on = storage.slot("sound", true)
live beat = session.game.show.tick / (ticks_per_second / 4)

var audio: AudioContext? = none

// A browser allows sound to start only during a click, such as the one that starts the show.
pub fn wake() {
  if @audio is none and window.supports("AudioContext") { @audio = AudioContext() }
}

// The rehearsal is silent.
pub fn play(tones: [Tone]) {
  context = @audio else return
  if not @is_on.value or session.phase == :rehearsing { return }
  for tone in tones { ring(context, tone) }
}

fn ring(context: AudioContext, tone: Tone) {
  start = context.current_time + tone.delay
  oscillator = OscillatorNode(context, frequency: tone.frequency(), type: :triangle)
  volume = GainNode(context, gain: 0.0)
  volume.gain.set_value_at_time(0.0, start)
  volume.gain.linear_ramp_to_value_at_time(tone.volume, start + 0.01)
  volume.gain.exponential_ramp_to_value_at_time(0.001, start + tone.length)
  oscillator.connect(volume)
  volume.connect(context.destination)
  oscillator.start(start)
  oscillator.stop(start + tone.length)
}

task play_bass {
  run while session.phase == :playing
  restart on @beat

  play([bass_tone(@beat)])
}

task play_fanfare {
  run while session.phase == :finished

  play(fanfare())
}

pub view SoundButton() {
  <button
    class="icon ghost"
    aria-label="Sound"
    aria-pressed={@is_on.value}
    on.click={@is_on.set(not @is_on.value)}
  >
    <Icon name={if @is_on.value { icons.volume_2 } else { icons.volume_x }}/>
  </button>
}
