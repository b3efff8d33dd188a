import test_tabs { css, wait }
import ./helpers { standings, start_show }

with test_tabs

test "the caption and the chart follow the first call, and then the second begins afresh" {
  tab = start_show(7, frame_rate: 5)
  expect tab.texts(css(".caller"))
    == ["Balladia's jury call 1 of 16 “Our neighbors are practically family.”"]
  wait(5200ms)
  expect tab.texts(css(".awards li"))
    == ["1 to Fjordania", "3 to Kazoostan", "5 to San Tremolo", "8", "12"]
  expect tab.texts(css(".awards .next")) == ["8"]
  wait(7400ms)
  expect tab.texts(css(".caller"))
    == ["Fjordania's jury call 2 of 16 “Hello to all our pen pals, far away!”"]
  expect tab.texts(css(".awards li")) == ["1", "3", "5", "8", "12"]
  expect standings(tab)
    == "A bar chart: Marzipania 12, Discovia 8, San Tremolo 5, Kazoostan 3, Fjordania 1, Upper Yodel 0, Glitzerland 0, Balladia 0"
}
