// These read the words and numbers that the page paints on its canvas.
import test_tabs { css, wait }
import ./helpers { finish_show, open_contest, start_show }
import ./paint/brush { Lettering }
import ./ruler { left_margin, place_width, y_at }
import ./rules/countries { Country }
import ./transcript { InvisibleInk, Notepad, Transcript, Writing, read_frame }

with test_tabs, Transcript = Notepad {}, Lettering = InvisibleInk {}

fn in_order(frame: [Writing]) -> Text { frame.map(it => it.text).join(" ") }

// Gives what's written at the middle of each place, from the left.
fn columns(frame: [Writing], left: F64, width: F64) -> List<Text> {
  List.filled_by(8, place => {
    in_order(frame.filter(it => it.x.is_near(left + (F64(place) + 0.5) * width, 0.01)))
  })
}

test "the first call's names, totals, tags, coin and axis read true" {
  set_time_limit(120s)
  _ = start_show(7)
  wait(5750ms)
  frame = read_frame()
  expect columns(frame, left_margin, place_width) == [
    "San Tremolo 5", "Kazoostan 3", "Fjordania 1", "Marzipania 0", "Upper Yodel 0", "Glitzerland 0",
    "Balladia 0", "Discovia 0",
  ]

  // Each tag follows its own bar's name and total. Last come the coin and Douze's own total.
  expect in_order(frame.filter(it => it.x != left_margin / 2.0))
    == "Kazoostan 3 +3 Fjordania 1 +1 Marzipania 0 neighbor Upper Yodel 0 Glitzerland Balladia 0 voting Discovia 0 neighbor San Tremolo 5 +5 8 0"

  // The axis has 81 points in its 560 pixels.
  axis = frame.filter(it => it.x == left_margin / 2.0)
  expect in_order(axis) == "10 20 30 40 50 60 70"
  for i, mark in axis { expect mark.y.is_near(y_at(10.0 * F64(i + 1), 81.0), 2.0) }
}

// These are contest 7's ballots. Each names the countries that get 1, 3, 5, 8 and 12 points.
const ballots = """
  FJO KAZ TRE DIS MAR   DIS YOD GLI BAL KAZ   TRE FJO MAR GLI DIS   FJO MAR KAZ YOD DIS
  KAZ BAL YOD FJO TRE   TRE YOD MAR GLI DIS   KAZ GLI MAR FJO TRE   MAR YOD GLI DIS KAZ
  MAR GLI YOD KAZ DIS   FJO KAZ TRE DIS MAR   KAZ GLI MAR FJO TRE   MAR FJO KAZ YOD DIS
  KAZ BAL YOD FJO TRE   FJO TRE MAR GLI DIS   TRE MAR YOD GLI DIS   DIS YOD KAZ GLI BAL
  """

// Gives every country's total before the first award, and after each one.
fn running_totals() -> List<List<Text>> {
  var totals = Map.of(Country.all, country => (Text(country.code), 0)), boards = List<List<Text>>()
  boards.push(totals.map((code, total) => "{code} {total}").sorted())
  for i, code in ballots.words().list() {
    totals.get_or_insert(code, 0) += [1, 3, 5, 8, 12][i % 5]
    boards.push(totals.map((name, total) => "{name} {total}").sorted())
  }

  boards
}

// A bar's total is in line with its code, and is written just after it, or else at the end of the
// frame. Repeated frames are left out.
fn painted_totals(written: [Writing]) -> List<List<Text>> {
  names = List
    .filled_by(written.size, i => i)
    .filter(i => Country.all.any(country => country.code == written[i].text))
  var boards = List<List<Text>>()
  for first in 0..names.size by 8 {
    end = names.get(first + 8) else written.size
    board = names[first..first + 8].map(i => {
      is_total = written[i + 1].x == written[i].x and not names.has(i + 1)
      total = if is_total {
        written[i + 1].text
      } else {
        written[i + 1..end].last_where(it => it.x == written[i].x)?.text else "nothing"
      }

      "{written[i].text} {total}"
    })

    if boards.last() != board.sorted() { boards.push(board.sorted()) }
  }

  boards
}

// Each thing that's written is a round trip to the browser, and a small screen has the fewest.
const small_window = (390, 400)
const small_left_margin = 26.0
const small_place_width = 44.6875

test "every frame of a show has each bar's own total, and so does the closing chart" {
  set_time_limit(10m)
  tab = start_show(7, window: small_window)
  start = Transcript.size()

  // Balladia's public is about to vote, so hearts recall its jury's 8 and 12. The coin has a 1,
  // and Douze stands on Balladia.
  wait(108750ms)
  expect in_order(read_frame().filter(it => it.x != small_left_margin / 2.0))
    == "KAZ 42 MAR 32 12 GLI 32 TRE 31 YOD 27 FJO 21 BAL DIS 65 8 1 11"
  finish_show(tab, from: 109s)
  expect painted_totals(Transcript.since(start)) == running_totals()
  tab.type("Retrace your journey", "23040")
  closing = read_frame()
  expect columns(closing, small_left_margin, small_place_width)
    == ["DIS 110", "TRE 64", "GLI 59", "MAR 58", "KAZ 57", "YOD 48", "FJO 42", "BAL 26"]
  expect closing.last()?.text == "Contest no. 7 · 0 bouquets"
}

test "a cheer from the rehearsal isn't painted over the show" {
  set_time_limit(120s)
  tab = open_contest(7, window: small_window)

  // The rehearsal's first twelve lands at 3.6 seconds, and throws Douze.
  wait(3750ms)
  expect read_frame().any(it => it.text == "Douze points!")
  tab.click("Start the show")
  expect not read_frame().any(it => it.text == "Douze points!")
}

// The axis is left out, since it eases from one game's height to the next's.
fn read_words() -> Text {
  in_order(read_frame().filter(it => it.x != small_left_margin / 2.0))
}

test "a game opens with the same words as on a fresh page, whichever game it replaces" {
  set_time_limit(300s)
  button = each("Start the show", "New contest", "Start over", "Leave")
  tab = open_contest(7, window: small_window)
  if button is "Start over" | "Leave" {
    // She waits on Marzipania for the first twelve.
    tab.click("Start the show")
    tab.point_at(css("canvas"), 214.0, 50.0)
    tab.pointer_down()
    wait(9500ms)
    tab.pointer_up()
    expect read_words().contains("Douze points!")
    tab.click("Pause")
  } else {
    wait(3750ms)
    expect read_words().contains("Douze points!")
  }

  tab.click(button)
  words = read_words()
  tab.reload()
  if button.starts_with("Start") { tab.click("Start the show") }
  expect read_words() == words
}
