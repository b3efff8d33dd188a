// What the page may tell the player about the votes to come. Apart from the greeting, it's all
// taken from the map and from awards that have already landed.
import ./countries { Country, borders }
import ./friendships { Leaning }
import ./scoreboard { Award, Points }
import ./show { Show }

spec fn has_landed(show: Show, from: Country, to: Country, points: Points) -> Bool {
  any award in show.board.awards {
    award.from == from and award.to == to and award.points == points
  }
}

// A bar has at most one of these beneath it.
pub type Tag = voting | given(Points) | neighbor

pub fn tag(show: Show, country: Country) -> Tag? {
  claim match result {
    some(:voting) => country == show.ballot().voter
    some(:given(points)) => has_landed(show, show.ballot().voter, country, points)
    some(:neighbor) => borders(show.ballot().voter, country)
    none => country != show.ballot().voter and not borders(show.ballot().voter, country)
  }

  voter = show.ballot().voter
  if country == voter { return :voting }
  if points_in(show.announced(show.call()), country) is some(points) { return :given(points) }
  if borders(voter, country) { :neighbor } else { none }
}

// These are the awards that have been heard from a country's jury, smallest first.
pub fn jury_awards(show: Show, voter: Country) -> [Award] {
  claim every award in result { award.from == voter and show.board.awards.has(award) }

  call = show.contest.ballots.find_where(ballot => ballot.voter == voter and ballot.round == :jury)
  show.announced(call else panic("every jury votes"))
}

// While a country's public votes, this recalls which bars its jury gave 8 and 12.
pub fn reminder(show: Show, country: Country) -> Points? {
  claim if result is some(points) {
    points >= 8 and has_landed(show, show.ballot().voter, country, points)
  }

  if show.ballot().round != :public { return none }
  points = try points_in(jury_awards(show, show.ballot().voter), country)
  if points >= 8 { points } else { none }
}

pub data Note { leaning: Leaning, favorite: Country }

// A country's leaning is plain to see once its jury has given its twelve.
pub fn note_on(show: Show, voter: Country) -> Note? {
  // The notebook gives nothing away, since all that it says follows from a twelve that has landed.
  claim if result is some(note) {
    has_landed(show, voter, note.favorite, 12)
      and (note.leaning == :neighbors) == borders(voter, note.favorite)
  }

  twelve = try jury_awards(show, voter).first_where(award => award.points == 12)
  Note { leaning: show.contest.friendships.leaning(voter), favorite: twelve.to }
}

fn points_in(awards: [Award], country: Country) -> Points? {
  awards.first_where(award => award.to == country)?.points
}

const neighborly_greetings: List<Text> = [
  "We can hear the party next door!",
  "We borrowed this microphone from next door.",
  "There's nothing like a good neighbor!",
  "We're all waving over the garden fence!",
  "Why travel? The best songs are next door.",
  "Our neighbors came round with cake!",
  "We like to keep things close to home.",
  "Our neighbors are practically family.",
]

const faraway_greetings: List<Text> = [
  "Hello to all our pen pals, far away!",
  "The farther the song, the sweeter it sounds.",
  "We've just had a lovely postcard from afar.",
  "Our hearts are a long way from home tonight.",
  "We've booked a very long flight!",
  "Next door has been far too noisy this year.",
  "Distance makes the heart grow fonder!",
  "We only listen to long-distance radio.",
]

// A greeting always tells the truth about which way its country leans.
pub fn greeting(show: Show) -> Text {
  lines = match show.contest.friendships.leaning(show.ballot().voter) {
    :neighbors => neighborly_greetings
    :faraway => faraway_greetings
  }

  lines[(show.contest.seed + show.call()) % lines.size]
}
