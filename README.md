# Riding the Scoreboard

A platform game that's played on a song contest's live bar chart. Eight invented countries call in their votes, the bars leap and trade places, and you run Douze, the contest's canary, along their tops. Stand on a bar as its points land, and it throws you toward the bouquets that hang far above the leader. The closing chart traces your whole journey over the final standings.

    stet run --watch    # serves it at http://127.0.0.1:8080
    stet test           # runs the tests, which need Chromium
    stet release        # writes the site to site/dist

It's written in Stet, and needs Node 22.15 or later. Stet's pages are experimental, and this one has been tried only in Chromium.

## How to play

| | Keyboard | Mouse or finger |
|-|-|-|
| Run, climb, and steer in the air | ← → or A D | Hold on the stage |
| Hop | Space, ↑ or W | The Hop button, on a touch screen |
| Pause | P or Esc | The Pause button |

- Each country votes twice, by its jury and later by its public, and gives 1, 3, 5, 8 and 12 points. That's sixteen calls in a little over three minutes, with six fresh bouquets for each.
- A bigger award throws you higher, and a hop just before it lands adds to that. One point is only a nudge, so you stay on and ride the bar.
- Five countries favor their neighbors, and three their faraway friends. A caller's greeting says which, and a green house marks its neighbors. When its public votes, hearts mark the bars that its jury gave 8 and 12.
- A contest's number is its seed, so `?contest=7` has the same votes and bouquets for everyone. Without a number you get the contest of the day, by UTC. The browser keeps your best for each.

## The rules that it keeps

These are proved, for every seed and whatever the player does.

- **Each bar equals the whole points awarded to it.** Its total is the sum of its awards, and every award on the ballots lands once, in order. When a bar has finished leaping, it's exactly as tall as its total.
- **No country votes for itself,** or names another twice on one ballot.
- **Votes follow the friendships.** A voter never passes over a country for one that it likes clearly less, though a small whim can settle a close call. Its twelve goes to a neighbor just when it favors its neighbors.
- **The mascot changes no vote.** Each tick leaves the show just as it would be with no mascot.
- **Bars sort by total, and tied countries keep their earlier order,** which is their order before the latest award. Nobody is overtaken by a country that didn't get that award. When the bars have finished sliding, they stand in that order.
- Entering a score in the records never lowers a best, or changes another contest's.

These are only tested.

- A seed gives the same friendships and votes every time, and every country votes once in each round.
- The bars move smoothly, and finish before the next award lands.
- Running, climbing, riding, throwing and catching, and that the journey has no gaps.
- The greetings, tags, map and notebook are true, and the notebook gives nothing away early.
- It pays to learn who favors their neighbors. Over four contests, a simulated player who knows catches at least a quarter more than one who doesn't.
- What the page shows. Tests in Chromium play whole shows, read back the figures, and read the bars, the clues and the trace from the canvas's pixels.
- The keys, the pointer, touch, pausing, saving and sharing.

The words and numbers that are painted on the canvas were checked only by eye. The sound runs in the tests, but nobody has listened to it.

## The code

- site/src/rules has the rules, with no vars or views. `contest` casts every ballot from the seed, `show` announces them to the `scoreboard`, and `game` adds the `mascot`. Positions are in the chart's own places and points, so the game is the same on any screen.
- site/src/paint draws on the canvas.
- The rest of site/src is the page. `session` has its state, and `stage` has its frame loop.

It uses Stet's look, icons, dialog, toasts and data table. It leaves out widgets/shortcuts, which runs a command for each press, where the game needs to know which keys are being held.
