import test_tabs { css, role }
import ./helpers { account_rows, calls_with, finish_show, open_with_rival, start_show }
import ./rules/whole_games { untouched_game }

with test_tabs

test "a first show's account has sixteen calls and their totals, and no earlier run" {
  set_time_limit(180s)
  tab = start_show(5)
  finish_show(tab)
  rows = account_rows(tab)
  expect tab.is_visible(role(:table, "Call by call")) and rows.size == 17
  expect tab.texts(css(".account th")) == ["Call", "Its twelve", "Caught"]
  expect rows[0] == "1 Discovia's jury Glitzerland threw her 1"
  expect rows[15] == "16 Marzipania's public Upper Yodel no throw 0"
  expect rows[16] == "Total 4 of 16 threw her 3"
  expect calls_with(tab, "threw her") == [1, 3, 7, 10]
  expect tab.texts(css(".account td:last-child")).join(" ") == "1 1 0 0 0 0 1 0 0 0 0 0 0 0 0 0 3"
}

test "the account compares each call with the kept run, even with the ghost off, and fits any window" {
  set_time_limit(180s)
  tab = open_with_rival(untouched_game())
  tab.click("Ghost")
  tab.click("Start the show")
  finish_show(tab, holding: "left")
  rows = account_rows(tab)
  expect tab.texts(css(".account th")) == ["Call", "Its twelve", "Caught", "Ghost"]
  expect rows[0] == "1 Discovia's jury Glitzerland no throw 0 worse 1"
  expect rows[16] == "Total 1 of 16 threw her 0 3"
  expect calls_with(tab, "worse") == [1, 2, 7] and calls_with(tab, "better") == []
  expect calls_with(tab, "threw her") == [13]
  for (width, height) in [(320, 320), (390, 760), (1087, 600), (1088, 320)] {
    tab.resize(width, height)
    expect not tab.overflows_horizontally(css("html, .panel, .account :is(div, th, td)"))
  }
}
