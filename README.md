# Riding the Scoreboard

A platform game that's played on a song contest's live bar chart. Eight invented countries call in their votes, the bars leap and trade places, and you run Douze, the contest's canary, along their tops. Stand on a bar as its points land, and it throws you toward the bouquets that hang far above the leader. The closing chart traces your whole journey over the final standings. Then you can watch any call again, and race the ghost of your best show. A pause shows how each call has gone so far.

    stet run --watch    # serves it at http://127.0.0.1:8080
    stet test           # runs the tests, which need Chromium
    stet release        # writes the site to site/dist

It's written in Stet, and needs Node 22.15 or later. Stet's pages are experimental, and this one has been tried only in Chromium.

## How to play

| | Keyboard | Mouse or finger |
|-|-|-|
| Run, climb, and steer in the air | ← → or A D | Hold on the stage |
| Hop | Space, ↑ or W | The Hop button, on a touch screen |
| Pause | P or Esc | The Pause button |

- Each country votes twice, by its jury and later by its public, and gives 1, 3, 5, 8 and 12 points. That's sixteen calls in a little over three minutes, with six fresh bouquets for each.
- A bigger award throws you higher, and a hop just before it lands adds to that. One point is only a nudge, so you stay on and ride the bar.
- Five countries favor their neighbors, and three their faraway friends. A caller's greeting says which, and a green house marks its neighbors. When its public votes, hearts mark the bars that its jury gave 8 and 12.
- Douze never hides the total of the bar that she stands on. If the bar is too short to hold it, it goes over her head, on a signpost in the bar's color. It's in front of any coin, bouquet or passing bar, though confetti may fall across it. On a narrow screen she goes behind the next bar's total where she'd overlap it. She may pass in front of a total while she's in the air or climbing.
- In every window from 320 by 320 up, each bouquet is whole on the stage, except while it's being lowered or hoisted. The axis stretches to make room, and they hang at the same points above the leader on any screen.
- A runaway leader may put some bouquets out of reach, even of a timed hop. By height alone, that's no more than one a contest on average, and ten at worst, over the first 5,000.
- A tie for first has one winner, the country that got there first, which alone has the crown and first place. A sentence under the heading names all who share the top total. A tie lower down gets none.
- The closing chart unrolls for eight seconds. Someone who prefers less motion gets the whole journey at once, with the slider at its end, on an axis that keeps still. The rehearsal stands still for them too.
- In a light or dark high-contrast theme, every control takes the theme's colors. Sound has a heavy border while it's on, and so has the call that's being replayed.
- A contest's number is its seed, so `?contest=7` has the same votes and bouquets for everyone. Without a number you get the contest of the day, by UTC. The browser keeps your best for each.
- A reload keeps the bests, their runs and the switches, so a show that's under way, or a closing chart and its replays, is lost. Start over and Leave don't ask first.
- The results appear as the show ends, but a finger or mouse that goes down during the show, or in the first second after it, presses nothing in them, whenever it's lifted. That includes the slider and a notice that comes with them. The keyboard and Sound work at once.
- One press of Hop is one hop. A finger or a mouse hops as it goes down. Enter on the button hops too, and so does an assistive tool's click.
- In a show or a pause, every other button and switch answers a finger as it lifts, even if another finger is down.
- Of two held keys, or two fingers on the stage, the newer steers, and the older takes over when that's let go.
- A steering key that's down as the show resumes or starts steers at once, whenever it went down. So does a finger or mouse that has stayed on the stage through a pause. A hop key that's pressed in a pause makes no hop.
- Leaving the window pauses the show and lets go of everything. A key that's still down afterward counts from its next repeat.

## Racing your best

- **The kept run.** A finished show is kept as its contest's run if it's the first, or beats the best, or equals a best that has no run. Rehearsals and unfinished shows keep nothing. Ten contests have runs at most. An eleventh drops the run of the one that was last finished longest ago, whatever that show scored, and its best stays.
- **A best that can't be saved** brings a notice, after every such show, which stays until it's dismissed or the bests have been saved. Until a reload it still counts in that tab, and it's saved with the next show that finds room, beside other tabs' bests. Its run is gone, and a run that doesn't fit goes without a word.
- A run counts only while its catches equal the best. So if a better show's run can't be saved, there's no ghost until that best is equaled. The runs are saved together, apart from the bests. If they can't be read, the game and the bests carry on without any of them, and nothing is said.
- **The ghost** is a pale Douze who retraces the kept run in the show's time. It's silent, takes no bouquet, and goes behind Douze and every total. The axis never stretches for it, and while any of it is above the stage, an arrow at the top edge marks its place. The rival is fixed when a show starts, and Start over starts a new show. A rehearsal has none.
- **The pace,** by the score, is your catches so far less the ghost's by the same moment. The Ghost switch hides both. It's on the opening screen and in the pause dialog when there's a run to race, starts on, and is remembered.
- **Call by call** comes after the standings. Each row has the caller, who got its twelve, whether that threw Douze, and her catches. If the show began with a kept run, the Ghost column has that run's, even with the switch off, and each call that differs says "better" or "worse".
- **Choosing a row replays its call** once, with no sound or confetti. Douze draws her line for that call, and the ghost, if it's on, a dashed one. The axis keeps still, with room for the whole call. The slider spans the twelve seconds, and moving it stops the replay there. With less motion preferred, the replay waits at its start.
- Whole show returns to the closing chart, which has your journey alone. So does Save picture, which always saves that chart, whole. A replay changes no result or record.

## Call by call, in a pause

- The pause dialog has that table too, with a row for each call so far, including the one that's on the air. A call that has ended has the figures that it will have after the show.
- The table gives nothing away. Until a call's twelve lands, its row says "to come", and names no country.
- The last line has the totals of the rows shown, so its "1 of 2" counts the call that's on the air, even before its twelve. The catches add up to the score, and that less the ghost's is the pace.
- The Ghost column has the ghost's catches by the moment of the pause, and "better" and "worse" compare those. Here the column and the marks are there only while the pace is, so they follow the Ghost switch.
- These rows can't be chosen. Replays are only for after the show, and a pause changes no vote, catch, journey or record.
- The dialog opens with the focus on Resume. In every window from 320 by 320 up, its buttons and switch stay in view, and the table scrolls beneath them, from its first row. Tab reaches it, and the arrow keys scroll it. P and Esc resume from anywhere in the dialog.

## The rules that it keeps

These are proved, for every contest and whatever the player does. The proofs cover the game's rules, and not the page that runs them. So how it reads the controls, calls on the rules, draws their answers and saves them in the browser is only tested. Any other gap is named with its rule.

The votes and the bars:

- **Each bar equals the whole points awarded to it.** Every award lands once, in order. A bar that has finished leaping is exactly as tall as its total. The number that's written for a bar is its own total, and the final standings have the bars' totals and order.
- **No country votes for itself,** or names another twice on one ballot. Every jury votes once, and then every public.
- **Votes follow the friendships.** A country that favors its neighbors gives them its biggest awards, and one that favors faraway friends gives those to them. It never passes over a country for one that it likes clearly less, though chance can settle a close call. Drawing the friendships from the contest's number is only tested.
- **Douze changes no vote.** The show goes just as it would without her.
- **Bars sort by total, and tied countries keep the order that they had before the latest award.** Only the country that got the award can overtake. The bars set off from where they stood, and come to rest before the next award lands.
- **A sentence explains a tie for first,** and appears only when there is one. Its words, and that the winner really got there first, are only tested.
- **The clues don't show an award before it lands.** That goes for the points beneath a bar, the hearts and the notebook. A green house marks a real neighbor, and the notebook is right about whom a country favors. That the points, hearts and notes appear when they should is only tested.
- **The day's rehearsal spoils no contest of the day,** whether today's or any other within a century.

Douze and her journey:

- **Changes of rank are moving platforms.** While she stands on a bar or climbs it, she goes sideways as far as it does, plus what she runs, up to the edge of the stage. That she keeps her footing and rises with it is only tested.
- **No more bouquets are caught than have been lowered.**
- **The closing chart traces the whole journey.** Her position is noted thirty times a second, from start to finish, and never changed. With the slider at its end, the line leaves none of those steps out. That nothing hides the line is only tested.
- **The axis can stretch to keep Douze and the highest bouquet in view,** on a stage that's at least 160 pixels tall. That it does so on every frame, and that their pictures fit the room it leaves, are only tested.
- **The total of her bar goes below her feet or over her head,** in line with the bar, and stays on a stage of that height or more. Finding which bar she's on, that her picture fits beneath the total, and that nothing else covers it are only tested.

Bests, ghosts and calls:

- **Entering a score never lowers a best,** or changes another contest's. When a tab's unsaved bests join the saved ones, each contest has the higher. That doesn't protect what the browser has saved: if the bests can't be read, they all start afresh, and nothing is said.
- **The ghost's run is a whole show of this contest, whose catches equal the best.** If such a run has been kept, there's one to race. A run has its show's catches, and its journey to within a hundredth of a bar's width and a tenth of a point, up to a height of 1,000 points. That it was really played isn't proved, so a run that's forged in the browser's storage would be raced.
- **The right runs are kept,** ten at most. A show's run is kept if it beats the kept one, or if it has the best and there's none. Otherwise the kept one stays. Another contest's run is dropped only if it no longer equals its best, or to make room for an eleventh, when it's the one that was last finished longest ago.
- **Call by call adds up, at any moment of a show.** It has a row for each call so far, in order, and each catch is in the call that it was made in. Douze's catches add up to the score, and that less the ghost's is the pace. At the end there are sixteen rows, and the ghost's add up to its whole score. Each row's caller, "threw her", the marks, the last line, and which run fills the Ghost column are only tested.
- **A call that has ended keeps its figures,** whatever happens later in the show.
- **Call by call names who got a twelve once it has landed,** and never before.
- **A replay shows what its recorded controls lead to,** by the same rules as the show, wherever the slider is moved. That the right controls and starting point were recorded is only tested.

These are only tested.

- A seed gives the same friendships, votes and bouquets every time, and five countries favor their neighbors.
- The bars move smoothly, and the show keeps the same time at 5, 60 and 144 frames a second.
- Running, climbing, landing, throwing and catching, and where the bouquets hang. On any seed, the bar that she stands on throws her when it wins more than one point, and otherwise keeps her on top.
- The axis aims above the whole of a throw from its start, and above the bouquets. They're whole on the stage in each call of two shows, in seven windows.
- The greetings and the map are true, and the table's Jury and Public columns add up to its totals.
- It pays to learn who favors their neighbors. Over four contests, a simulated player who knows catches at least a quarter more than one who doesn't.
- The total of her bar keeps still as she runs and hops, and she hides no neighbor's while she stands. One test looks at about a hundred moments of a show, in six windows.
- The ghost changes nothing. The rules of a tick are never given it, and a show beside a ghost that catches 77 saves the same run as one without. It keeps the show's time, stays behind Douze and the totals, and gets its arrow. The pace is level on every frame of the same play.
- Runs through a reload, eleven contests, two tabs, a best from before there were runs, unreadable runs and full storage. In two series of ten shows, with storage full, tight or free and other tabs saving, each best is saved or there's a notice, and none is lost once there's room.
- The pause dialog's table: its rows and totals, the Ghost switch, that a click replays nothing, and that an untouched show with three pauses saves the same run as one with none. Its controls are in view and nothing is cut off at the side in 24 windows, and at 320 by 320 the keyboard reaches every row. The tests' browser draws no scroll bars, so a narrower window stands in for them.
- A replay's bars, bouquets and lines, its speed, its slider, and that Save picture then gives the same bytes as from the closing chart. It makes no cues for the sound to play, but no test listens.
- Three recorded games still give the same votes, catches and journey, and the same keys give the same figures on a small screen.
- What the page shows. Tests in Chromium play whole shows of contest 7, and read the bars, the clues, the bouquets and the mascot from the canvas's pixels. One looks for each step of a winding journey on the closing chart, and another reads every total that's written on the canvas, frame by frame. A third plays contest 21, and compares its closing chart with and without the journey at each footprint.
- Nothing in the header, the caption or the account is cut off, in a range of windows from 320 by 320 up, and what's beneath a bar keeps to its own place.
- In Chromium's light and dark forced colors, each control that's in view on six screens has a contrast of at least 4.5, and Sound and Ghost look different on and off. That's test/high_contrast.mjs, which `stet test --scripts` runs.
- With less motion preferred, nothing on the stage moves by itself before or after the show.
- One press of Hop is one hop, by finger, mouse, Enter, Space or a bare click, each after any other. No real assistive tool has been tried.
- An early press does nothing to any control of the results that's in view, by finger or mouse, in three windows.
- Each control of a show and of a pause answers a finger that has company as it does a lone one, in each order of landing and lifting. Touch has only been emulated.
- A show of random keys, with some seventy pauses that end in six ways, saves the same run as those keys give with no pause.
- The keys, the pointer, touch, pausing, saving and sharing, and that a rehearsal sets no record.

A saved run's length, and how many there are, are checked each time that they're read. No other rule rests on a check at run time. An index or a sum that the compiler hasn't proved safe is checked as it runs, so it isn't proved that the page never panics. The tests read the canvas's text on its way to the browser, so how legible it is was checked only by eye. The sound runs in the tests, but nobody has listened to it.

## The code

- site/src/rules has the rules, with no vars or views. `contest` casts every ballot from the seed, `show` announces them to the `scoreboard`, and `game` adds the `mascot`. `run` and `runs` are what's saved for the ghost, `account` has the calls' figures, and `replay` plays a call again from its controls. Positions are in the chart's own places and points, so the game is the same on any screen.
- site/src/paint draws on the canvas. Its text goes through the port `Lettering`, so that tests can read it.
- The rest of site/src is the page. `session` has its state, `saving` keeps the bests and runs, `presses` decides what a finger or the mouse clicks, and `stage` has the frame loop.

It uses Stet's look, icons, dialog, toasts and data table. It leaves out widgets/shortcuts, which runs a command for each press, where the game needs to know which keys are being held.
