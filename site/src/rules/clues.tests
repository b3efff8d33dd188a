import ./contest { Contest, Seed }

// In contest 7, Balladia votes first and tenth. Both times it names Fjordania, Kazoostan,
// San Tremolo, Discovia and Marzipania, in that order.
fn show_at(seconds: Int, seed: Seed = 7) -> Show {
  var show = Show(Contest(seed))
  for _ in 0..seconds * 120 { _ = show.advance() }

  show
}

test "the voter and its neighbors are tagged, and an award replaces a tag once it lands" {
  show = show_at(5)
  expect tag(show, :balladia) == :voting and tag(show, :upper_yodel) is none
  expect tag(show, :marzipania) == :neighbor and tag(show, :discovia) == :neighbor
  expect tag(show, :fjordania) == :given(1) and tag(show, :san_tremolo) == :given(5)
}

test "a jury's 8 and 12 are recalled only while its own public votes" {
  expect Country.all.all(country => reminder(show_at(11), country) is none)
  show = show_at(9 * 12 + 1)
  expect reminder(show, :marzipania) == 12 and reminder(show, :discovia) == 8
  expect Country.all.count(country => reminder(show, country) is not none) == 2
}

test "nothing is known of a jury's awards before they land" {
  expect jury_awards(show_at(3), :balladia).map(award => award.to.code) == ["FJO", "KAZ"]
  expect jury_awards(show_at(3), :fjordania).is_empty()
}

test "a neighborly greeting means that the twelve goes next door" (seed: Seed, call: u8) {
  show = show_at(12 * Int(call % 16), seed: seed)
  twelve = show.ballot().top_award()
  expect neighborly_greetings.has(greeting(show)) == borders(twelve.from, twelve.to)
}
