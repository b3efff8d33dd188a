import test_tabs { becomes_true }
import ./helpers { ride_the_leader, start_show }

with test_tabs

test "a better score is kept beside the other contests', and the game can be shared" {
  set_time_limit(180s)
  tab = start_show(7)
  tab.store(:local, "records", `{"bests":[[7,2],[8,40]]}`)
  ride_the_leader(tab)
  expect tab.is_visible("That beats your best of 2!")
  expect tab.stored(:local, "records") == `{"bests":[[7,3],[8,40]]}`
  tab.click("Copy link")
  expect (tab.copied() else "").ends_with("/?contest=7")
  tab.click("Save picture")
  expect becomes_true(5s, () => tab.downloads().map(file => file.name) == ["contest-7.png"])
  expect tab.downloads()[0].body[1..4] == "PNG".bytes
  expect tab.value("Retrace your journey") == "23040"
  tab.click("New contest")
  expect tab.is_visible("Start the show") and not tab.is_visible("Contest no. 7")
}

test "a worse score leaves the best alone" {
  set_time_limit(180s)
  tab = start_show(7)
  tab.store(:local, "records", `{"bests":[[7,40]]}`)
  ride_the_leader(tab)
  expect tab.is_visible("Your best here is 40.")
  tab.reload()
  expect tab.is_visible("Your best here is 40 bouquets.")
}
