# Reviews

## 2027-01-09, of 7825460

Four bugs were seen, all in the page around the rules. No vote, total, order or table figure was wrong.

### What was tried

The built site was played in Chromium, by keys, mouse and emulated touch, with scroll bars that take up room.

- Twelve shows of random play, in contests 1, 21, 40, 788, 20828 and 99999, at three sizes of window. Every quarter second, the totals and order that the canvas reports matched a separate tally of the caption's awards. In 257 pauses, the table agreed with the score, the pace and the table after the show. At 216 moments, a replay agreed with the live show. Nothing panicked.
- The pause dialog in eight windows from 320 by 320 up, its switch turned on and off, Start over twice, and a best that another tab set during a pause.
- Storage that's full, freed, blocked, cut short or forged, in one tab and two. Twelve odd contest numbers, ties for first, and the tallest leader of the first 5,000 contests (152, in contest 900).
- Not tried: another browser, a real phone, a screen reader, or listening to the sound.

### Bugs, worst first

**1. After one failed save, a tab can stop saving bests until it's reloaded, without saying so.**

- Input: with storage full, finish contest 5 untouched in tab A, and dismiss the notice that it couldn't be saved. Free the storage. In tab B, finish contest 2 untouched, and close B. In A, choose Play again and finish untouched. Then choose New contest, finish that, and reload. In a page test, `set_storage_full` fills and frees it.
- Right: both of A's later shows are saved, since there's room and "the browser keeps your best for each". They are saved if tab B is left out. If they can't be, the player is told.
- Seen: A says "Your best here is 3", and shows no notice after either show. The saved bests stay `{"bests":[[2,2]]}`, and neither show's run is kept. After the reload, neither contest has a best or a ghost.

**2. A key that's held as a pause ends doesn't steer.**

- Input: in contest 5, hold ← for the whole show. At 0.2 seconds press P, and then P again, with ← still down.
- Right: the same journey as with no pause, since "a pause changes no vote, catch, journey or record". That has Douze on Fjordania at 1.5 seconds, and ends with 3 throws, 1 twelve and a highest of 153.
- Seen: she stops on Upper Yodel, and doesn't run again for as long as the key is held. The show ends with 9 throws, 3 twelves and a highest of 104. It's the same for a player who holds ← during the pause, to be ready, and then presses P: Douze doesn't move.

**3. On a phone, a tap that's meant for Hop as the show ends throws away the closing chart.**

- Input: on a touch screen of 412 by 780, in contest 5, tap the middle of Hop at 191.95 seconds, and again in the same place 0.4 seconds later. One tap there just after the end does it too, and so do three taps a quarter of a second apart.
- Right: the show ends on its results and closing chart. A last press of Hop shouldn't leave them, just as a last press of Space doesn't.
- Seen: the tap presses New contest, and another contest's rehearsal begins. The closing chart, Call by call and the replays can't be got back. The best is saved.

**4. The Pause button does nothing while a finger is steering.**

- Input: on a touch screen of 390 by 780, start contest 5 and hold a finger on the stage. Tap Pause with a second finger.
- Right: the show pauses. Holding the stage is how a phone plays, Pause is its only control for pausing, and Hop does take a second finger.
- Seen: the show goes on, even after both fingers are lifted. The same tap pauses it when no other finger is down.

### For the owner to decide

- **Should the page say when it can't read the bests?** With the saved bests cut short, every contest looks unplayed, and nothing is said. The next finished show replaces them, and drops the other contests' runs, though those were sound. The old text is left under `records.unread`.
- **Should ↓ scroll the page during a show?** At 1024 by 768, five presses moved the score, Pause and the top of the stage out of view, while the show went on. ↑ hops, so it doesn't scroll back. At 1280 by 560, 100 seconds in, ↓ hides the header to show an empty strip.
- **Should a link with a bad number say so?** `?contest=7.`, as a link at the end of a sentence may come out, opens the contest of the day. So do 0 and 100000. Only the number in the caption shows it.

These limits are in README.md, and the owner has accepted them. Each was tried, and is as it says.

- One damaged run loses every contest's ghost, without a word. A forged run is raced. A better show whose run doesn't fit loses the old ghost too.
- Leave, Start over and a reload drop a show, or its closing chart, without asking.
- A runaway leader puts bouquets out of reach. In contest 900, eight hang too high for a timed hop on their call's twelve.

## 2027-01-09, second review, of f8c70bb

The code is as it was for the review above, so its four bugs are still open. This one looked elsewhere, and saw five small bugs: one in pausing, and four in how the page looks. None loses a best or a run, or changes a vote or a total.

### What was tried

The released site was played in Chromium, by keys, mouse and emulated touch.

- A whole show in real time, with the processor four times slower for 80 seconds of it, took 192 seconds. The sound's output was measured. It didn't clip, and was silent in the rehearsal, a pause, a replay and with Sound off.
- A show in which the window changed size every four seconds, between 30 by 30 and 3840 by 2160, gave the same catches, throws and height as an ordinary one. Nothing panicked, there or in ten shows in one tab.
- A winding run in contest 96 was raced after a reload. The canvas's description had the ghost on her bar at 381 of the 383 moments when she had stood. The other two fell between footprints.
- Quick P, Esc and double presses, steering straight after Resume, dragging out of the dialog, a long touch, a right click while steering, Back, and a frozen tab. Both sliders, the saved picture, the copied link, notices in play and in a pause, forced colors, and the accessibility tree.
- Not tried: another browser, a real phone, a screen reader, or listening to the sound.

### Bugs, worst first

**5. A pause ends by itself if Space was down when it began.**

- Input: in contest 5 at 1280 by 800, hold Space to hop, so that the key repeats. Click Pause, and let go of Space a second later.
- Right: the show stays paused, since nothing has been pressed since Pause. A held Esc doesn't end a pause either.
- Seen: the dialog opens, and then closes as Space comes up. The votes go on while the player is taking their hands away. It stays paused if the key doesn't repeat after the click.

**6. On a narrow phone, two totals on the closing chart run together into one number.**

- Input: at 320 by 568, finish contest 40, whose top two have 111 each. Of the first 2,999 contests, 67 have two totals of 100 or more.
- Right: "111" and "111", apart. README.md says that from 320 by 320 up, "what's beneath a bar keeps to its own place".
- Seen: "111111", in two colors, and the same in the saved picture. Each total is 37.6 pixels wide, in a place of 35.9. At 360 wide there are 3 pixels between them. That's with DejaVu Sans as the system's font. In one as narrow as Liberation Sans they would fit.

**7. In a light high-contrast theme, the Sound button can't be seen while the sound is on.**

- Input: open the page with `forced-colors: active` and a light color scheme, and start a show.
- Right: the button is visible, as Pause is beside it. It's the only way to silence the game.
- Seen: its icon and border are #f6f0ff on white. It appears once the sound is off, and it's visible in a dark theme. In the light one, the closing chart's slider also has no track, and is only a small ring.

**8. On a phone, "Douze points!" is cut off at the right edge.**

- Input: at 320 by 568, play contest 5 untouched, and look at 81.9 seconds, just after Kazoostan's twelve throws her from last place.
- Right: the whole cheer is on the stage.
- Seen: it runs 11 pixels past the edge, and loses its "!" and part of its "s". It's 6 pixels at 360 wide, and 2 at 390. That's in DejaVu Sans too, but at 320 it wouldn't fit in Liberation Sans either.

**9. In a pause, the notice of a failed save has a Dismiss button that can hardly be read.**

- Input: finish contest 5, choose Play again, fill the storage, pause, and switch Ghost off.
- Right: "Dismiss" is as legible as it is outside a pause. At 320 by 320 the notice covers the foot of the table, so it has to be dismissed.
- Seen: it's near-black on dark purple, #151412 on #35246b. The button does work.

**Bug 3 isn't only Hop's.** Steering does it too. On a touch screen of 820 by 1180, tap the stage at (200, 935) just after the show ends. That presses Play again, and the closing chart and replays are lost. So does a mouse at (200, 857) in a window of 960 by 1040.

### For the owner to decide

- **Should there be a way back from New contest?** It replaces the address, so Back leaves the site, and nothing lists the contests that have been played. The last contest's best and ghost are still saved, but a player who didn't note its number can't find them.
- **Should a last press of Space scroll the results away?** Pressed just after the show ends, at 1024 by 768, it scrolls the whole closing chart out of view as it begins to unroll. At 1280 by 800 it scrolls away the score and Play again.
- **Should a phone's player be able to read the notebook in a pause?** At 390 by 780 the map and the notebook are below the fold, and the page doesn't scroll while it's paused. So they can be read only by scrolling away from a show that's running.
- **Should a notice cover Hop?** At 390 by 780, after Copy link and then Play again, "Copied" lies over Hop for about four seconds. The notice of a failed save stays over it until it's dismissed.
- **Should the closing chart's slider say where it is?** It gives a screen reader "23040" at its end, where a replay's slider gives seconds.
- **Should P pause on any keyboard?** With a Russian layout that key does nothing, though A, D and W go by their position. Esc still pauses.
