import test_tabs { css, open_tab, wait }
import ./helpers { open_contest, standings, start_show }

with test_tabs

test "the rehearsal is another contest, and at its end it starts again and sets no record" {
  set_time_limit(180s)
  tab = open_contest(7)

  // It's joined 54 seconds in, when contest 7 would have Discovia on 33.
  at_first = standings(tab)
  expect at_first.starts_with("A bar chart: ") and not at_first.contains("Discovia 33")
  wait(137s)
  expect standings(tab) != at_first
  wait(1500ms)
  expect standings(tab) == at_first
  expect tab.is_visible("Start the show") and tab.stored(:local, "records") is none
}

test "the show keeps the same time at any frame rate" {
  set_time_limit(180s)
  tab = start_show(7, frame_rate: each(5, 60, 144))

  // The second award lands at 2.8 seconds.
  wait(2600ms)
  expect standings(tab).starts_with("A bar chart: Fjordania 1, Marzipania 0,")
  wait(400ms)
  expect standings(tab).starts_with("A bar chart: Kazoostan 3, Fjordania 1, Marzipania 0,")
}

test "a page that stalls slows the show down, and skips no vote" {
  tab = start_show(7, frame_rate: 1)

  // Each frame counts for a quarter of a second, so only the first award has landed.
  wait(9s)
  expect standings(tab).starts_with("A bar chart: Fjordania 1, Marzipania 0,")
}

test "the contest of the day has the same votes as a link to its number" {
  set_time_limit(120s)
  boards = ["/", "/?contest=20879", "/?contest=7"].map(address => {
    tab = open_tab(address, browser: address)
    tab.set_frame_rate(4)
    tab.click("Start the show")
    wait(10s)
    board = standings(tab)
    tab.close()
    board
  })

  expect boards[0] == boards[1] and boards[0] != boards[2]
}

test "today's rehearsal doesn't give away tomorrow's contest of the day" {
  set_time_limit(120s)
  today = open_tab("/")
  expect today.is_visible("Contest no. 20879")
  rehearsed = standings(today)
  today.close()

  // A rehearsal is joined 54 seconds in.
  tomorrow = start_show(20_880)
  wait(54s)
  expect standings(tomorrow) != rehearsed
}

test "a tab that was frozen shows the best that another tab set meanwhile" {
  tab = open_tab("/?contest=7")
  tab.store(:local, "records", `{"bests":[[7,2]]}`)
  tab.hide()
  tab.store(:local, "records", `{"bests":[[7,40]]}`, is_heard: false)
  tab.show()
  expect tab.texts(css(".start-bar p")) == ["Your best here is 40 bouquets."]
}
