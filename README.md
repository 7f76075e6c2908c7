# Two Summers a Year

This is a full-screen terminal game about keeping a migration alive. Twelve flocks of terns fly between the far north and the far south of an invented globe, and feed at fourteen stops. They leave by the calendar, but their food blooms earlier each year, so they come to find less and less of it.

You are their warden for a term of 25 years, and you have three reserves. A reserve keeps the fishing fleets out of one stop, so its bloom lingers for birds that come late. Your aim is to end the term with as many terns as you can. The same globe runs beside yours with no reserves, so you can see what difference you've made.

## A first term
Build the game, and start it on globe 19. A numbered globe is the same every time, and with no number you get a random one.

    stet build
    tmp/main 19

1. Press Enter to close the help.
2. Press `6` to turn to the report on last year. Its stars (★) mark the stops where most birds landed late.
3. Press `s` to move your reserves to the stars, which are at Drift Sound, Kelp Narrows and Mist Haven.
4. Press `n` to skip to New Year. The top row now counts 4,089 terns, and the report has new stars.
5. Press `s` and then `n` 24 more times. The term ends with this verdict:

```
The chain has held, and the terns are thriving.

Terns when you began          3,788
Terns on 1 Jan of year 26     4,315
That day, with no reserves      370
```

Then Enter carries on past the term, `r` tries the globe again, and `q` quits.

The game needs a terminal of at least 80 by 24, and uses more room if there is any. In a smaller one, it waits. It looks best with 256 colors or more. It can be read with 16, but orange and red then look alike, so the color won't tell thin fishing from poor, or a frayed chain from one that has come apart.

## Playing for yourself
Choose a stop with the arrows, and press Enter to protect it. A reserve stays until New Year, and then you may move it. Press Space to watch the year go by. The game pauses on the report at each New Year, so that you can see where the birds suffered, move your reserves and run on.

| Key | What it does |
|-|-|
| ↑ ↓, or k j | Choose a stop, or a flock on page 4. |
| Enter, or p | Protect the stop, or lift its reserve. |
| Space | Run or pause the game. |
| + - | Change the pace. |
| n | Skip to New Year, and stay on the same page. |
| ← →, Tab, or 1 to 6 | Turn the page. |
| [ ] | On page 6, go back or forward a year. |
| s | On page 6, move the reserves to the stars of the year that's showing. With one or two stars the rest end up spare, and with none nothing changes. A reserve that has to stay until New Year stays, and the bottom row says so. |
| ? | Show the help. |
| v | Bring back the latest verdict, once there has been one. |
| r | At the verdict, try the same globe again. |
| q | Quit. |

There are six pages.

1. **Globe** shows today's flocks, blooms and winds, beside a small chart.
2. **Chart** shows arrivals against blooms at every stop, over the last twelve months. Hollow arrows (△▽) are flocks that had thin or poor fishing, which is where the chain is coming apart. The figures say how many days after (+) or before (-) the peak the birds landed on the latest journey. With a ~, none came, and the figure is for when they were due.
3. **Trend** shows one stop's bloom and arrivals, year by year.
4. **Flocks** shows each flock's fat, what it's doing and why, and the stops that it remembers. A flock goes by the morning's fishing, but others may eat first, so it can be left "trying in vain to put on fat".
5. **Census** shows each year's count, and the chicks and losses of as many recent years as fit.
6. **Report** shows one finished year at every stop. It counts the birds that landed, came late (10 or more days after the peak), went hungry, starved, and were lost at sea after leaving. ◆ marks a reserve now, and ● one in that year. Below the table are the chosen stop's crossings that lost birds.

## Where reserves do most good
A flock can pass over a stop or two on a full load of fat, so reserves do most when they're spread along the route, at stops that many birds use.

Four stops tend to waste a reserve, and pages 1 to 3 and 6 show a caution when you choose one. A reserve at Bramble Bank can draw southbound flocks into a headwind, one at Lantern Rock can do that to northbound flocks, and one at either summer home seldom helps. These are the terns that were left on average, on globes 1 to 60, with a single reserve kept for the whole term:

| Reserve | Terns left |
|-|-|
| None | 545 |
| Bramble Bank | 427 |
| Lantern Rock | 529 |
| The two homes | 533 and 536 |
| Each of the other ten stops | 688 to 1,022 |

The report stars up to three stops, leaving out those four and any where no bird landed. The stars are only a rule of thumb, but they're a better guide than deaths, since a reserve may be what kept its birds alive. On globes 1 to 200, following the stars kept 71% of the terns. Moving the reserves to where most birds died kept 40% when the four cautioned stops were left out, and 29% when they weren't.

One game's result is partly luck. A small change can send a flock into other weather, so the same reserves can do well on one globe and badly on the next.

## What's proved
The compiler proves these rules of the game's workings, for every globe and every way of playing. They're the main ones, and `stet prove --list-claims` prints them all.

- A flock sets off only for a stop that it remembers or can see, and only if its fat would last the distance in the wind where it is. It never leaves a summer home before its day in the calendar.
- The flocks at a stop never eat more than it holds, and birds gain fat only from what they eat.
- Each year's census equals the last plus chicks minus losses, and counts the birds that are really in the flocks.
- The birds that a year's report has as starved or lost at sea add up to the census's losses of those kinds. Neither record is ever changed afterward.
- Every bloom peaks earlier each year. The date that's worked out for the latest journey's peak never moves later from one day to the next.
- No more than three stops are protected at once. After the day that it's placed, a reserve can't be lifted until New Year.
- Of the stops that may have a star, the three with the most late birds in the report get one. If a year has stars, moving the reserves to them protects exactly those stops, unless a reserve elsewhere has to stay.
- The verdict goes by the exact share of the terns that's left, given the two counts.

## What's only tested
- All that you press and see is only tested. That includes each key, the pause at New Year, every figure, word and color on the screen, and which journey is shown as the latest.
- So are the birds' habits: which stop a flock prefers, when it moves on, how much it can catch, and how many birds hatch and die.
- So is the wardens' counting: how many birds landed, came late or went hungry, and which stop a death is put at.
- Tests on several globes show that good reserves save terns, though that isn't so on every globe. Three globes' censuses are pinned, so that a new version can't change them unnoticed.

Any overflow or index that the compiler couldn't prove safe is checked as the game runs.

## For the next programmer
NOTES.md has the rules that this page leaves out. `stet prove --thorough` proves the claims, and `stet test --thorough --scripts` runs all the tests.

In src/, `world` runs the simulation a day at a time, and its parts are `atlas`, `food`, `wind`, `route`, `flock`, `reserves`, `census`, `survey` and `logbook`. `fare` grades the fishing, `journey` finds a stop's latest journey, and `stars` picks the report's stars. `app` is the state of the interface, and `view` has the keys and the layout. `globe`, `chart`, `trend`, `roster`, `register` and `report` draw the six pages, with the help of `stop_lines`, `caution`, `year_axis` and `ink`, and `cards` draws the help and the verdict.

Each module's tests are beside it, and the verdict and New Year's pause have files of their own. src/testing/ has the helpers that tests share, and the scripts in test/ run the built game. The claims, the spec functions and the tests' models repeat the code on purpose, with their own numbers, so keep them apart from what they check.
