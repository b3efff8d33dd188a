import ./contest { Contest, Seed }

// In contest 7, Balladia votes first and tenth. Both times it names Fjordania, Kazoostan,
// San Tremolo, Discovia and Marzipania, in that order.
fn show_at(seconds: Int, seed: Seed = 7) -> Show {
  var show = Show(Contest(seed))
  for _ in 0..seconds * 120 { _ = show.advance() }

  show
}

test "the voter and its neighbors are tagged, and an award replaces a tag once it lands" {
  show = show_at(5)
  expect tag(show, :balladia) == :voting and tag(show, :upper_yodel) is none
  expect tag(show, :marzipania) == :neighbor and tag(show, :discovia) == :neighbor
  expect tag(show, :fjordania) == :given(1) and tag(show, :san_tremolo) == :given(5)
}

test "a jury's 8 and 12 are recalled only while its own public votes" {
  expect Country.all.all(country => reminder(show_at(11), country) is none)
  show = show_at(9 * 12 + 1)
  expect reminder(show, :marzipania) == 12 and reminder(show, :discovia) == 8
  expect Country.all.count(country => reminder(show, country) is not none) == 2
}

test "nothing is known of a jury's awards before they land" {
  expect jury_awards(show_at(3), :balladia).map(award => award.to.code) == ["FJO", "KAZ"]
  expect jury_awards(show_at(3), :fjordania).is_empty()
}

test "a neighborly greeting means that the twelve goes next door" (seed: Seed, call: u8) {
  show = show_at(12 * Int(call % 16), seed: seed)
  twelve = show.ballot().top_award()
  expect neighborly_greetings.has(greeting(show)) == borders(twelve.from, twelve.to)
}

test "at any moment, the tags, hearts and notes are just those that the ballots call for" (
  seed: Seed,
  moment: u8,
) {
  (seconds, ballots) = (Int(moment) % 192, Contest(seed).ballots)
  (show, call) = (show_at(seconds, seed: seed), seconds / 12)
  landed = [1.6, 2.8, 4.7, 7.0, 9.6].count(at => at <= F64(seconds % 12))
  for country in Country.all {
    given = ballots[call].awards[..landed].first_where(award => award.to == country)?.points
    expect given.map(points => Tag.given(points))
      == if tag(show, country) is some(:given(_)) { tag(show, country) } else { none }
    expect (tag(show, country) == :voting) == (country == ballots[call].voter)

    own_jury = ballots.find_where(it => it.voter == country) else panic("every jury votes")
    is_heard = own_jury < call or (own_jury == call and landed == 5)
    expect note_on(show, country)?.favorite
      == if is_heard { some(ballots[own_jury].awards[4].to) } else { none }

    callers_jury = ballots.first_where(it => it.voter == ballots[call].voter) else panic("it votes")
    recalled = callers_jury.awards[3..].first_where(award => award.to == country)?.points
    expect reminder(show, country) == if call >= 8 { recalled } else { none }
  }
}
