// Which shows are kept to be raced. A show has a pace just when it has a rival.
import codec
import json
import random
import sha256 { sha256 }
import test_tabs { BrowserTab, css, wait }
import ./helpers {
  finish_show, frame_time, hold_key, keep_game, open_contest, open_with_rival, pace, saved_runs,
  show_time, start_show,
}
import ./rules/contest { Seed }
import ./rules/mascot { Controls }
import ./rules/records { Records }
import ./rules/runs { Runs }
import ./rules/whole_games { played, untouched_game }

with test_tabs

fn has_rival(tab: BrowserTab, contest: Int = 5) -> Bool {
  tab.visit("/?contest={contest}")
  tab.click("Start the show")
  pace(tab) is not none
}

test "a first show has no pace, and is kept through a reload and a worse show" {
  set_time_limit(300s)
  tab = start_show(5)
  wait(11s)
  expect tab.texts(css(".score")) == ["1 bouquet"] and pace(tab) is none
  expect tab.stored(:local, "runs") is none
  finish_show(tab, from: 11s)
  kept = tab.stored(:local, "runs")
  tab.reload()
  expect pace(tab) is none
  tab.click("Start the show")
  tab.key_down("left")
  paces = [8s, 2750ms, 10250ms, 62s].map(time => {
    wait(time)
    pace(tab) else "none"
  })

  expect paces == ["level", "1 behind", "2 behind", "3 behind"]
  finish_show(tab, from: 83s)
  expect tab.is_visible("Your best here is 3.")
  expect kept == saved_runs(untouched_game()) and tab.stored(:local, "runs") == kept
}

// This is the SHA-256 of the runs that the page of 2027-01-09 saved for an untouched show.
const untouched_digest = "a4ab237ce3669e928c5210e4297fcc651345f293e78784bebbfcaa34eacbd169"

test "an untouched show saves what it always has, and a page that's opened with that races it" {
  set_time_limit(300s)
  first = start_show(5)
  finish_show(first)
  expect first.texts(css(".verdict")) == ["Stagehand You caught 3 of 96 bouquets."]
  expect first.is_visible("Discovia wins contest no. 5")
  expect first.texts(css(".standings tbody td:last-child"))[0] == "89"
  (records, runs) = (first.stored(:local, "records"), first.stored(:local, "runs"))
  expect records == `{"bests":[[5,3]]}` and codec.hex(sha256(runs else "")) == untouched_digest
  first.close()

  tab = open_contest(5, browser: "another")
  tab.store(:local, "records", records)
  tab.store(:local, "runs", runs)
  expect tab.is_visible("Your best here is 3 bouquets.") and tab.is_checked("Ghost")
  tab.click("Start the show")
  always(() => pace(tab) == "level", () => wait(show_time - frame_time))
}

test "a best from before there were runs stays, and gets one when it's equaled" {
  set_time_limit(300s)
  tab = open_contest(5)
  tab.store(:local, "records", `{"bests":[[5,3]]}`)
  tab.click("Start the show")
  finish_show(tab, holding: "left")
  expect tab.is_visible("Your best here is 3.") and tab.stored(:local, "runs") == `{"kept":[]}`
  expect not has_rival(tab)
  finish_show(tab)
  expect tab.stored(:local, "records") == `{"bests":[[5,3]]}` and has_rival(tab)
}

test "an eleventh contest drops the run that was last finished longest ago, but not its best" {
  set_time_limit(20m)
  tab = open_contest(5)
  tab.resize(320, 320)
  for contest in [1, 2, 3, 4, 5, 6, 7, 8, 9, 10, 1, 11] {
    tab.visit("/?contest={contest}")
    tab.click("Start the show")
    finish_show(tab)
  }

  expect List.filled_by(11, i => i + 1).filter(contest => not has_rival(tab, contest)) == [2]
  tab.visit("/?contest=2")
  expect tab.is_visible("Your best here is 2 bouquets.")
}

test "a show that began before another tab set a best has no rival, and doesn't replace that run" {
  set_time_limit(20m)
  (first, second) = (start_show(5), start_show(5))
  second.click("Pause")
  finish_show(first)
  kept = first.stored(:local, "runs")
  second.click("Resume")
  hold_key(second, "left", 100s)
  expect pace(second) is none
  finish_show(second, from: 100s, holding: "left")
  expect second.is_visible("You caught 0 of 96 bouquets.") and second.stored(:local, "runs") == kept
  for tab in [first, second] {
    tab.reload()
    expect tab.is_visible("Your best here is 3 bouquets.") and has_rival(tab)
    wait(11s)
    expect tab.texts(css(".score")) == ["1 bouquet"] and pace(tab) == "level"
  }
}

test "when two tabs finish at the same moment, the better show's run is kept" {
  set_time_limit(20m)
  tabs = [start_show(5), start_show(5)]
  finish_show(tabs[each(0, 1)], holding: "left")
  tabs[1].close()
  expect tabs[0].stored(:local, "records") == `{"bests":[[5,3]]}` and has_rival(tabs[0])
  wait(83s)
  expect tabs[0].texts(css(".score")) == ["3 bouquets"] and pace(tabs[0]) == "level"
}

test "a show keeps its rival when the best moves on unheard, and the next has none" {
  set_time_limit(300s)
  tab = open_with_rival(untouched_game())
  tab.click("Start the show")
  tab.store(:local, "records", `{"bests":[[5,40]]}`, is_heard: false)
  wait(11s)
  expect pace(tab) == "level"
  tab.click("Pause")
  tab.click("Start over")
  expect pace(tab) is none
}

test "runs that can't be read leave the best alone, and the next equal show is kept" {
  set_time_limit(300s)
  tab = open_contest(5)
  tab.store(:local, "records", `{"bests":[[5,3]]}`)
  cut_short = `{"kept":[{"seed":5,"catches":[1,2,3],"across":[350],"up":[0]}]}`
  tab.store(:local, "runs", each("nonsense", cut_short))
  expect tab.is_visible("Your best here is 3 bouquets.") and not has_rival(tab)
  finish_show(tab)
  expect tab.is_visible("Your best here is 3.") and has_rival(tab)
}

test "when storage is full, the show still ends, and the next has no rival" {
  set_time_limit(300s)
  tab = open_contest(5)
  tab.set_storage_full(true)
  tab.click("Start the show")
  finish_show(tab)
  expect tab.is_visible("You caught 3 of 96 bouquets.")
  tab.click("Play again")
  expect pace(tab) is none
}

test "with room for a best but not for a run, the best is saved, and there's no rival" {
  set_time_limit(300s)
  tab = open_contest(5)

  // Chromium gives a site 5 MiB of characters.
  tab.store(:local, "ballast", "x".repeat(5 * 1024 * 1024 - 2000))
  tab.click("Start the show")
  finish_show(tab)
  expect tab.stored(:local, "records") == `{"bests":[[5,3]]}`
  tab.click("Play again")
  expect pace(tab) is none and not has_rival(tab)
}

fn has_notice(tab: BrowserTab) -> Bool {
  tab.is_visible("Your changes couldn't be saved on this device.")
}

fn fail_to_save(answer: Str = "Dismiss") -> BrowserTab {
  tab = open_contest(5)
  tab.set_storage_full(true)
  tab.click("Start the show")
  finish_show(tab)
  expect has_notice(tab)
  tab.click(answer)
  wait(1s)
  expect not has_notice(tab)
  tab
}

test "after a failed save and another tab's show, the next show is saved beside that one" {
  set_time_limit(10m)
  tab = fail_to_save()
  tab.set_storage_full(false)
  other = start_show(2)
  finish_show(other)
  other.close()
  tab.click("Play again")
  finish_show(tab)
  expect not has_notice(tab)
  for (contest, best) in [(5, 3), (2, 2)] {
    tab.visit("/?contest={contest}")
    expect tab.is_visible("Your best here is {best} bouquets.") and has_rival(tab, contest)
  }
}

test "a second show that can't be saved brings the notice back" {
  set_time_limit(300s)
  tab = fail_to_save()
  tab.click("Play again")
  finish_show(tab)
  expect has_notice(tab)
}

test "a best that couldn't be saved counts in its tab, and is saved later without its run" {
  set_time_limit(10m)
  tab = fail_to_save(answer: "OK")
  tab.click("Play again")
  expect pace(tab) is none
  finish_show(tab, holding: "left")
  expect tab.texts(css(".verdict"))
    == ["Nul points You caught 0 of 96 bouquets. Your best here is 3."]
  expect has_notice(tab)
  for button in ["Play again", "Pause", "Leave"] { tab.click(button) }

  expect tab.is_visible("Your best here is 3 bouquets.") and not tab.is_visible("Ghost")
  tab.set_storage_full(false)
  tab.click("Start the show")
  finish_show(tab, holding: "left")
  expect not has_notice(tab)
  tab.reload()
  expect tab.is_visible("Your best here is 3 bouquets.") and not tab.is_visible("Ghost")
}

type Room = nothing | only_bests | plenty

fn leave_room(tab: BrowserTab, room: Room) {
  tab.set_storage_full(false)
  tab.store(:local, "ballast", none)
  used = tab.stored_keys(:local).sum(key => key.size + (tab.stored(:local, key) else "").size)
  if room == :only_bests {
    tab.store(:local, "ballast", "x".repeat(5 * 1024 * 1024 - 2000 - used))
  }

  tab.set_storage_full(room == :nothing)
}

fn stored_bests(tab: BrowserTab) -> Records {
  json.try_decode<Records>(tab.stored(:local, "records") else "") else panic("they can be read")
}

fn has_stored_run(tab: BrowserTab, contest: Seed) -> Bool {
  runs = json.try_decode<Runs>(tab.stored(:local, "runs") else "") else panic("they can be read")
  runs.rival(contest, stored_bests(tab)) is not none
}

fn number_after(text: Str, words: Str) -> Int {
  (text.cut_text(words).1 else "").cut(' ').0.to_int() else panic("a number follows")
}

// Each amount of room follows each other. What else happens between the shows is drawn.
test "whatever failed before, a show's best is saved or there's a notice, and no best is lost" {
  set_time_limit(15m)
  var rng = random.new(each(1, 2))
  tab = open_contest(5)
  tab.resize(640, 480)
  keep_game(tab, played(2, _ => Controls {}))
  var bests = Map<Int, Int>()
  bests[2] = 2
  rooms: List<Room> = [
    :nothing, :nothing, :plenty, :plenty, :only_bests, :nothing, :only_bests, :only_bests, :plenty,
    :nothing,
  ]

  for round, room in rooms {
    leave_room(tab, :plenty)
    if rng.chance(0.6) {
      var others = stored_bests(tab)
      others.enter(100 + round, 40)
      bests[100 + round] = 40
      tab.store(:local, "records", json.encode(others), is_heard: rng.chance(0.5))
    }

    leave_room(tab, room)
    if has_notice(tab) and rng.chance(0.6) { tab.click("Dismiss") }
    if round > 0 and rng.chance(0.6) { tab.press_in("New contest", "enter") }
    tab.press_in(
      if tab.is_visible("Play again") { "Play again" } else { "Start the show" },
      "enter",
    )
    finish_show(tab, holding: if rng.chance(0.5) { "left" } else { none })
    contest = Seed(number_after(tab.address(), "="))
    score = number_after(tab.texts(css(".verdict"))[0], "You caught ")
    best = max(score, bests.get(contest) else 0)
    bests[contest] = best
    saved = stored_bests(tab)
    expect saved.best(contest) == best or has_notice(tab)
    expect tab.count(css(":is(p, span, div):not(:has(p, span, div))", showing: "be saved")) <= 1
    if room != :nothing {
      expect not has_notice(tab) and bests.all((seed, wanted) => saved.best(seed) == wanted)
    }

    if room == :plenty and score == best { expect has_stored_run(tab, contest) }
    expect has_stored_run(tab, 2)
    expect tab.stored_keys(:local).all(key => key is "records" | "runs" | "ballast")
  }
}

test "with storage full, a show that the saved best already covers brings no notice" {
  set_time_limit(300s)
  tab = open_with_rival(untouched_game())
  tab.set_storage_full(true)
  tab.click("Start the show")
  finish_show(tab)
  expect tab.is_visible("Your best here is 3.") and not has_notice(tab)
}
