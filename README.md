# Riding the Scoreboard

This is a platform game that's played on a song contest's live bar chart. Eight invented countries call in their votes, and the bars leap and trade places. You run Douze, the contest's canary, along their tops, to catch the bouquets that hang far above the leader. She can't fly, so she needs the points to throw her.

## Running it

The game is a web page, written in Stet. It needs Node 22.15 or later, and its tests need Chromium.

    stet run --watch    # serves the page at http://127.0.0.1:8080
    stet test           # runs the tests
    stet prove          # proves the claims
    stet release        # writes the site to site/dist

To try it, serve the page and open http://127.0.0.1:8080/?contest=5. Choose "Start the show", and then leave it untouched, with its window in front. After 3 minutes and 12 seconds, the results say:

    Stagehand
    You caught 3 of 96 bouquets.

Below that, they say "Discovia wins contest no. 5", and the standings give Discovia 89 points.

## How to play

| | Keyboard | Mouse or finger |
|-|-|-|
| Run, climb, and steer in the air | ← → or A D | Hold on the stage |
| Hop | Space, ↑ or W | The Hop button, on a touch screen |
| Pause | P or Esc | The Pause button |

A show has sixteen calls, with six fresh bouquets for each. Every country votes twice, by its jury and later by its public, and gives 1, 3, 5, 8 and 12 points.

Stand on a bar as its points land, and it throws you. A bigger award throws you higher, and a hop just before it lands adds to that. One point is only a nudge, so you stay on and ride the bar.

It pays to work out where the big points will go. Five countries favor their neighbors, and three their faraway friends. A caller's greeting says which, and a green house marks its neighbors. Douze's notebook keeps what each jury has shown, and when that country's public votes, hearts mark the bars that its jury gave 8 and 12.

At the end, the closing chart traces your journey over the final standings. You can then watch any call again, or play again and race the ghost of your best show.

## What's proved, and what's only tested

**In the rules below, what's in bold is proved,** for every contest and whatever the player does. That covers how the votes are cast and counted, that the clues spoil nothing, that the journey and the calls' figures are whole, and which bests and runs are kept.

Everything else is only tested. That includes how Douze moves and catches, and the steps that feed a proved rule, such as drawing the friendships from a contest's number, finding which bar she's on, and recording the controls for a replay. It also includes the page around the rules: how it reads the controls, calls on the rules, draws their answers and saves them in the browser. The tests play whole shows in Chromium, and read back the page's words and the canvas's pixels.

A saved run's length, and how many runs there are, are checked each time that they're read. No other rule rests on a check at run time, but it isn't proved that the page never panics.

Stet's pages are experimental, and this one has been tried only in Chromium, with emulated touch and no real assistive tool. No test or person has listened to the sound, and the canvas's text was judged legible only by eye.

## The rules

### The votes

- A contest's number is its seed, so `?contest=7` has the same friendships, votes and bouquets for everyone. Without a number you get the contest of the day, by UTC. The opening screen rehearses another contest, and **the day's rehearsal spoils no contest of the day within a century.**
- **Each bar equals the whole points awarded to it. Every award lands once, in order, and a bar that has finished leaping is exactly as tall as its total. The number that's written for a bar is its own total, and the final standings have the bars' totals and order.** Their Jury and Public columns add up.
- **No country votes for itself, or names another twice on one ballot. Every jury votes once, and then every public.**
- **A country gives its biggest awards to those that it favors. It never passes over a country for one that it likes clearly less,** though chance can settle a close call.
- **Douze changes no vote.** The show keeps the same time at 5, 60 or 144 frames a second, and the same keys give the same game on any screen.
- **Bars sort by total, and tied countries keep the order that they had before the latest award. Only the country that got the award can overtake. The bars set off from where they stood, and come to rest before the next award lands.** They move smoothly in between.
- A tie for first has one winner, the country that got there first, which alone has the crown and first place. **A sentence appears just when there's a tie for first.** It names all who share the top total.
- **The points beneath a bar, the hearts and the notebook show no award before it lands. A green house marks a real neighbor, and the notebook is right about whom a country favors.** Each clue appears when it's due, and the greetings and the map are true.

### Douze and the stage

- **While she stands on a bar or climbs it, she goes sideways as far as it does, plus what she runs, up to the edge of the stage.** She keeps her footing and rises with it, unless it throws her.
- **No more bouquets are caught than have been lowered.** They hang at the same points above the leader on any screen. A runaway leader may put some out of reach, even of a timed hop. In a count of the first 5,000 contests, by height alone, that was no more than one a contest on average, and ten at worst.
- **On a stage that's at least 160 pixels tall, the axis can stretch to make room for Douze and the highest bouquet.** It does so on every frame, and aims above the whole of a throw from its start. So each bouquet is whole, except while it's being lowered or hoisted.
- **The total of her bar goes below her feet or over her head, in line with the bar, and stays on a stage of that height.** She never hides it. If the bar is too short to hold it, it's on a signpost in the bar's color. It keeps still as she runs and hops, in front of any coin, bouquet or passing bar, though confetti may fall across it. On a narrow screen she goes behind the next bar's total. She may pass in front of a total while she's in the air or climbing.

### The controls

- Of two held keys, or two fingers on the stage, the newer steers, and the older takes over when that's let go. A key outranks a finger or the mouse. A key that's pressed with Ctrl, Alt or Command is left to the browser.
- One press of Hop is one hop. A finger or the mouse hops as it goes down. Enter on the button hops too, and so does an assistive tool's click.
- In a show or a pause, every other button and switch answers a finger as it lifts, even if another finger is down.
- A finger or mouse that goes down during the show, or in the first second after it, presses nothing in the results, whenever it's lifted. That includes the slider and a notice that comes with them. The keyboard and Sound work at once.

### Pausing

- A pause changes no vote, catch, journey or record. A steering key that's down as a show starts or resumes steers at once, and so does a finger or mouse that has stayed on the stage. A hop key that's pressed in a pause makes no hop.
- Leaving the window pauses the show and lets go of everything. A key that's still down afterward counts from its next repeat.
- The dialog opens with the focus on Resume, and P and Esc resume from anywhere in it. Start over and Leave don't ask first.
- Its buttons and switch stay in view, and Call by call scrolls beneath them, from its first row. Tab reaches that table, and the arrow keys scroll it.

### Call by call

This table is in the pause dialog, and follows the standings after a show. Each row has the caller, who got its twelve, whether that threw Douze, and her catches.

- **It has a row for each call so far, in order, including the one that's on the air. Each catch is in the call that it was made in, and a call that has ended keeps its figures.**
- **A row names who got the twelve once that has landed, and never before.** Until then it says "to come".
- **Douze's catches add up to the score, and that less the ghost's is the pace. At the end there are sixteen rows, and the ghost's add up to its whole score.** The last line has the totals of the rows shown, so its "1 of 2" counts the call that's on the air.
- If the show began with a kept run, the Ghost column has that run's catches by the same moment, and each call that differs says "better" or "worse". In a pause these follow the Ghost switch, and after the show they're there even with it off.

### The closing chart and replays

- **Douze's position is noted thirty times a second, from start to finish, and never changed. With the slider at its end, the closing chart's line leaves none of those steps out.** Nothing hides the line, which unrolls for eight seconds and has her journey alone.
- After the show, but not in a pause, choosing a row of Call by call replays it once, with no sound or confetti. Douze draws her line for that call, and the ghost, if it's on, a dashed one. The axis keeps still, with room for the whole call. The slider spans the twelve seconds, and moving it stops the replay there.
- **A replay shows what its recorded controls lead to, by the same rules as the show, wherever the slider is moved.** Those are the controls that were used, and a replay changes no result or record.
- Whole show returns to the closing chart. So does Save picture, which always saves that chart, whole.

### The ghost

- The ghost is a pale Douze who retraces the contest's kept run in the show's time. **Its run is a whole show of this contest, whose catches equal the best. If such a run has been kept, there's one to race.** It's fixed when a show starts, and Start over starts a new show. A rehearsal has none.
- It changes nothing, makes no sound, takes no bouquet, and goes behind Douze and every total. The axis never stretches for it, and while any of it is above the stage, an arrow at the top edge marks its place.
- The pace, by the score, is your catches so far less the ghost's by the same moment.
- The Ghost switch hides both. It's on the opening screen and in the pause dialog when there's a run to race, and starts on.

### Saving

- The browser keeps your best for each contest, the runs and the switches. A reload loses a show that's under way, or a closing chart and its replays. Rehearsals and unfinished shows keep nothing.
- **Entering a score never lowers a best, or changes another contest's.**
- **A show's run is kept if it's the first, or beats the best, or equals a best that has no run. Otherwise the kept one stays. A run has its show's catches, and its journey to within a hundredth of a bar's width and a tenth of a point, up to a height of 1,000 points.**
- **Ten contests have runs at most. Another contest's run is dropped only if it no longer equals its best, or to make room for an eleventh, when it's the one that was last finished longest ago,** whatever that show scored. Its best stays.
- A best that can't be saved brings a notice, after every such show, which stays until it's dismissed or the bests have been saved. Until a reload, that best still counts in its tab, and it's saved with the next show that finds room. **When it joins the bests that other tabs have saved, each contest has the higher.**
- Such a best's run is gone, and a run that doesn't fit goes without a word. There's then no ghost until that best is equaled.
- The runs are saved together, apart from the bests. If they can't be read, the game and the bests carry on without any of them. If the bests can't be read, they all start afresh. Nothing is said of either.

### Screens and preferences

- The rules about what's in view hold in every window from 320 by 320 up. Nothing in the header, the caption or Call by call is cut off, and the flag, name, heart and tag beneath a bar keep to its own place.
- For someone who prefers less motion, nothing on the stage moves by itself before or after the show. The closing chart has the whole journey at once, with the slider at its end, on an axis that keeps still. A replay waits at its start.
- In a light or dark high-contrast theme, every control takes the theme's colors, with a contrast of at least 4.5. Sound and Ghost look different on and off. Sound has a heavy border while it's on, and so has the call that's being replayed.

## Known limits

- If Space is held and repeating as Pause is clicked, letting it go ends the pause.
- At 320 pixels wide, two three-digit totals can run together on the closing chart.
- On a narrow phone, a cheer over the last bar is cut off.
- If the Ghost switch can't be saved in a pause, that notice's Dismiss is hard to read.
- A notice can cover Hop.
- A bad contest number opens the contest of the day.
- Back doesn't undo New contest.
- A run that's forged in the browser's storage would be raced.

## The code

- site/src/rules has the rules, with no vars or views. `contest` casts every ballot from the seed, `show` announces them to the `scoreboard`, and `game` adds the `mascot`. `run` and `runs` are what's saved for the ghost, `account` has the calls' figures, and `replay` plays a call again. Positions are in the chart's own places and points.
- site/src/paint draws on the canvas. Its text goes through the port `Lettering`, so that tests can read it.
- site/src/input reads the player's presses. `controls` has the keys, and `pointers` has the fingers and the mouse that are down. `early_presses`, `second_finger` and `hop_button` each have one rule about clicks.
- The rest of site/src is the page. `session` has the contest and its phase, `scene` has what's on the stage, and `stage` has the frame loop. `race` has the ghost, `saving` keeps the bests and runs, and `calm` says what keeps still.
- The tests share helpers.tests, which opens and plays the page, ruler.tests and transcript.tests, which measure and read its canvas, and rules/whole_games.tests. `stet test --scripts` also runs test/high_contrast.mjs.

The page uses Stet's look, icons, dialog, toasts and data table. It leaves out widgets/shortcuts, which runs a command for each press, where the game needs to know which keys are being held.
