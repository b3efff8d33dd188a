import test_tabs { css, wait }
import ./helpers { start_show }
import ./paint/atlas { capital }
import ./rules/countries { Country }

with test_tabs

test "the notebook gives nothing away until a jury's twelve has landed" {
  tab = start_show(7, frame_rate: 5)
  wait(9s)
  expect tab.count(css(".notes li"), showing: "not known yet") == 8
  wait(14s)
  expect tab.texts(css(".notes li", showing: "favors")) == [
    "Fjordania favors faraway friends 12 to Kazoostan",
    "Balladia favors its neighbors 12 to Marzipania",
  ]
}

test "the map follows the voter, and draws only the awards that have landed" {
  tab = start_show(7, frame_rate: 5)
  wait(3400ms)
  expect tab.is_visible("Balladia borders Marzipania, San Tremolo and Discovia.")
  expect tab.count(css(".land.lit")) == 4 and tab.count(css(".route")) == 2
  ends = [Country.balladia, :kazoostan].map(country => "{capital(country).0} {capital(country).1}")
  thickest = tab.attribute(css(".route[stroke-width='2']"), "d") else ""
  expect thickest.starts_with("M{ends[0]}Q") and thickest.ends_with(" {ends[1]}")
  wait(9400ms)
  expect tab.is_visible("Fjordania borders Marzipania and San Tremolo.")
  expect tab.texts(css(".capital.voter")) == ["FJO"] and tab.count(css(".route")) == 0
}

test "the map lists all four of Discovia's neighbors" {
  tab = start_show(5, frame_rate: 20)
  expect tab.is_visible("Discovia borders Upper Yodel, Glitzerland, Balladia and Kazoostan.")
}
