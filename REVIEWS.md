# Reviews

## 2027-01-09, of 7825460

Four bugs were seen, all in the page around the rules. No vote, total, order or table figure was wrong.

### What was tried

The built site was played in Chromium, by keys, mouse and emulated touch, with scroll bars that take up room.

- Twelve shows of random play, in contests 1, 21, 40, 788, 20828 and 99999, at three sizes of window. Every quarter second, the totals and order that the canvas reports matched a separate tally of the caption's awards. In 257 pauses, the table agreed with the score, the pace and the table after the show. At 216 moments, a replay agreed with the live show. Nothing panicked.
- The pause dialog in eight windows from 320 by 320 up, its switch turned on and off, Start over twice, and a best that another tab set during a pause.
- Storage that's full, freed, blocked, cut short or forged, in one tab and two. Twelve odd contest numbers, ties for first, and the tallest leader of the first 5,000 contests (152, in contest 900).
- Not tried: another browser, a real phone, a screen reader, or listening to the sound.

### Bugs, worst first

**1. After one failed save, a tab can stop saving bests until it's reloaded, without saying so.**

- Input: with storage full, finish contest 5 untouched in tab A, and dismiss the notice that it couldn't be saved. Free the storage. In tab B, finish contest 2 untouched, and close B. In A, choose Play again and finish untouched. Then choose New contest, finish that, and reload. In a page test, `set_storage_full` fills and frees it.
- Right: both of A's later shows are saved, since there's room and "the browser keeps your best for each". They are saved if tab B is left out. If they can't be, the player is told.
- Seen: A says "Your best here is 3", and shows no notice after either show. The saved bests stay `{"bests":[[2,2]]}`, and neither show's run is kept. After the reload, neither contest has a best or a ghost.

**2. A key that's held as a pause ends doesn't steer.**

- Input: in contest 5, hold ← for the whole show. At 0.2 seconds press P, and then P again, with ← still down.
- Right: the same journey as with no pause, since "a pause changes no vote, catch, journey or record". That has Douze on Fjordania at 1.5 seconds, and ends with 3 throws, 1 twelve and a highest of 153.
- Seen: she stops on Upper Yodel, and doesn't run again for as long as the key is held. The show ends with 9 throws, 3 twelves and a highest of 104. It's the same for a player who holds ← during the pause, to be ready, and then presses P: Douze doesn't move.

**3. On a phone, a tap that's meant for Hop as the show ends throws away the closing chart.**

- Input: on a touch screen of 412 by 780, in contest 5, tap the middle of Hop at 191.95 seconds, and again in the same place 0.4 seconds later. One tap there just after the end does it too, and so do three taps a quarter of a second apart.
- Right: the show ends on its results and closing chart. A last press of Hop shouldn't leave them, just as a last press of Space doesn't.
- Seen: the tap presses New contest, and another contest's rehearsal begins. The closing chart, Call by call and the replays can't be got back. The best is saved.

**4. The Pause button does nothing while a finger is steering.**

- Input: on a touch screen of 390 by 780, start contest 5 and hold a finger on the stage. Tap Pause with a second finger.
- Right: the show pauses. Holding the stage is how a phone plays, Pause is its only control for pausing, and Hop does take a second finger.
- Seen: the show goes on, even after both fingers are lifted. The same tap pauses it when no other finger is down.

### For the owner to decide

- **Should the page say when it can't read the bests?** With the saved bests cut short, every contest looks unplayed, and nothing is said. The next finished show replaces them, and drops the other contests' runs, though those were sound. The old text is left under `records.unread`.
- **Should ↓ scroll the page during a show?** At 1024 by 768, five presses moved the score, Pause and the top of the stage out of view, while the show went on. ↑ hops, so it doesn't scroll back. At 1280 by 560, 100 seconds in, ↓ hides the header to show an empty strip.
- **Should a link with a bad number say so?** `?contest=7.`, as a link at the end of a sentence may come out, opens the contest of the day. So do 0 and 100000. Only the number in the caption shows it.

These limits are in README.md, and the owner has accepted them. Each was tried, and is as it says.

- One damaged run loses every contest's ghost, without a word. A forged run is raced. A better show whose run doesn't fit loses the old ghost too.
- Leave, Start over and a reload drop a show, or its closing chart, without asking.
- A runaway leader puts bouquets out of reach. In contest 900, eight hang too high for a timed hop on their call's twelve.
