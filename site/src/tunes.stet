// The tones that go with each thing that happens. They're all in C major, so any can overlap.
import ./rules/game { Cue }

// The pitch is in semitones above middle C, and the times are in seconds.
pub data Tone { pitch: Int, delay: F64 = 0.0, length: F64 = 0.3, volume: F64 = 0.12 }

pub fn Tone.frequency(self) -> F64 { 261.63 * (F64(@pitch) / 12.0).exp2() }

const pentatonic = [0, 2, 4, 7, 9, 12]
const chord = [0, 4, 7, 12, 16]

// `caught` is how many bouquets have been caught, so that a run of them climbs the scale.
pub fn tune_for(cue: Cue, caught: Size) -> List<Tone> {
  match cue {
    :called => arpeggio([7, 4, 7], 0.12)
    :awarded(award) => arpeggio(chord[..1 + (award.points + 1) / 3], 0.06)
    :thrown(_, :timed) => arpeggio([19, 24, 28], 0.05)
    :thrown(_, :plain) => [Tone { pitch: -12, volume: 0.25 }]
    :caught(_) => [Tone { pitch: 24 + pentatonic[caught % pentatonic.size], volume: 0.08 }]
    :hopped => [Tone { pitch: 9, length: 0.08, volume: 0.06 }]
  }
}

pub fn fanfare() -> List<Tone> { arpeggio([-5, 0, 0, 2, 4, 0, 7, 12], 0.2) }

// The band plays a disco bass line, with eight beats on each of its roots.
pub fn bass_tone(beat: Size) -> Tone {
  roots = [-24, -27, -31, -29]
  Tone { pitch: roots[beat / 8 % roots.size] + 12 * (beat % 2), length: 0.22, volume: 0.1 }
}

fn arpeggio(pitches: [Int], gap: F64) -> List<Tone> {
  List.filled_by(pitches.size, i => Tone { pitch: pitches[i], delay: gap * F64(i) })
}
