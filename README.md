# Two Summers a Year

A full-screen terminal game. Twelve flocks of terns fly between the far north and the far south of an invented globe. They leave by the calendar, but the food at their fourteen stops blooms earlier each year. You have three reserves, and 25 years to keep the chain of stops together.

A reserve keeps the fishing fleets out, so a bloom lingers for birds that come late. It stays until New Year, and then you may move it. The same globe runs beside yours with no reserves, so you can see what difference you've made.

## Running it
    stet build
    tmp/main        # a random globe
    tmp/main 2      # globe no. 2, which is the same every time

It needs a terminal of at least 80 by 24, and uses more room if there is any. In a smaller one, the game waits. It looks best with 256 colors or more, and can be read with 16.

| Key | What it does |
|-|-|
| ↑ ↓, or k j | Choose a stop, or a flock on page 4 |
| Enter, or p | Protect the stop, or lift its reserve |
| Space | Run or pause. A running game pauses on the report at each New Year, and Space then goes back to your page, unless you've turned to another |
| + - | Change the pace |
| n | Skip to New Year |
| ← →, Tab, or 1 to 6 | Turn the page |
| [ ] | On page 6, go back or forward a year |
| s | On page 6, move the reserves to the stars of the year that's showing. With one or two stars the rest end up spare, and with none nothing changes. A reserve that has to stay until New Year stays, and the bottom row says so |
| ? | Help |
| v | Bring back the latest verdict |
| r | At the verdict, try the same globe again |
| q | Quit |

| Page | What it shows |
|-|-|
| 1 Globe | The flocks, blooms and winds today, beside a small chart |
| 2 Chart | Arrivals against blooms at every stop, over the last twelve months. Hollow arrows (△▽) are flocks that had thin or poor fishing over their whole stay, which is where the chain is coming apart. The figures are how many days after (+) or before (-) the peak the birds landed, on the latest journey. With a ~, none came, and the figure is for when they were due |
| 3 Trend | One stop's bloom and arrivals, year by year |
| 4 Flocks | Each flock's fat, what it's doing and why, and the stops that it remembers |
| 5 Census | Each year's count, and the chicks and losses of as many recent years as fit |
| 6 Report | One finished year at every stop: the birds that landed, came late (10 or more days after the peak), went hungry, starved, and were lost at sea after leaving it. ◆ is a reserve now, ● was one in that year, and ★ marks up to three stops to consider. Below it are the chosen stop's crossings that lost birds |

The report stars the three stops where most birds landed late, leaving out the four with a caution (below) and any where no bird landed. The stars are only a rule of thumb. But few deaths at a reserve are no reason to lift it, since it may be what kept those birds alive. On globes 1 to 200, moving the reserves to where most birds died kept 40% of the terns, and moving them to the stars kept 71%.

A flock can cross two or three bands of stops on a full load of fat, so reserves do most when they're spread along the route, at stops that many birds use.

A flock can misjudge a stop, and lose fat while it waits there. It goes by the morning's fishing, but other flocks may eat first. Page 4 then says that it's "trying in vain to put on fat".

Four stops tend to waste a reserve, and pages 1 to 3 and 6 show a caution when you choose one. A reserve at Bramble Bank can draw southbound flocks into a headwind, one at Lantern Rock can do that to northbound flocks, and one at a summer home seldom helps. These are the terns that were left on average, on globes 1 to 60, with a single reserve kept for the whole term:

| Reserve | Terns left |
|-|-|
| None | 545 |
| Bramble Bank | 427 |
| Lantern Rock | 529 |
| The two homes | 533 and 536 |
| Each of the other ten stops | 688 to 1,022 |

One game's comparison with no reserves is partly luck. A small change can send a flock into other weather, so the same reserves can do well on one globe and badly on the next.

## What's proved
These rules are proved of the game's workings. That each key does its job, and that the screen shows the right figures and words, are only tested.

- A flock sets off only for a stop that it remembers or can see, and only if its fat would last the distance in the wind where it is. It sets off only the way that its calendar says, and lands only at the stop that it chose, no sooner than the wind allows. When it looks for a stop ahead, it finds one if any meets those conditions. If the stop is in sight, it expects the fishing that's really there that morning, and otherwise what it remembers. No bird dies of running out of fat over the sea unless the wind turns out worse than its flock expected.
- A flock gains a memory only of a stop where it has been resting, as it leaves, and for that season only. It forgets one only at New Year, more than four years after it last left that stop in that season. What it knows from its parents in year 0 is only tested.
- Each day, all the flocks at a stop together eat no more than it held that morning, and it keeps what they don't eat. What they eat pays exactly for their upkeep, their change in fat and their chicks' meals, except that birds with no fat left go short. A flock stops eating only when it's full, can catch no more or has emptied the stop. It gains nothing in flight, and no more chicks fledge than were fed.
- A flock that waits for more fat counts as full only with all that it can carry. Short of that, it counts as putting on fat only if its fat rose on the latest day lived, and as trying in vain only if it didn't. Page 4's words for the three are only tested.
- Every finished year has a census, which equals the last plus chicks minus losses. On every day, the last census plus the year's chicks minus its losses is the number of birds in the flocks. The chicks and losses are just those that the flocks had, and a census is never changed afterward.
- Every finished year has a report, which is never changed afterward. Its Starved figures add up to that year's census losses to hunger, and its At sea figures to the losses at sea. A stop's crossings add up to its At sea. Which stop a death is put at, and summing the crossings that don't fit on the screen, are only tested.
- No star goes to one of the four cautioned stops, or to one where no bird landed. Of the other stops, the three with the most late birds get one, or all of them if there are fewer than three. Ties go to the most landed, and then to the first in order. The stars depend only on that year's report, so they never change. Counting the landed and late birds is only tested.
- No more than three stops are protected at once. A spare reserve can always be placed, and placing or lifting one changes no other stop's protection. A new reserve can be lifted on the day that it's placed. After that it stays until New Year, and from then on it can be lifted on any day. Lifting it makes it spare again. A night's protection never leaves a stop with less food than that night would have without it. That says nothing of a whole season, in which a reserve can draw more birds.
- Moving the reserves to a year's stars leaves them on exactly those stops, unless one that has no star must stay until New Year. That one stays, and the others go to the best stars first. A starred reserve is left as it is, and a year with no star moves none. The move changes nothing else but the bottom row, and does nothing on pages 1 to 5. Making it again on the same day moves no reserve. That the census is the same as with Enter is only tested.
- A flock never leaves a summer home before its day in the calendar, which never changes. From that day on it stays only while no stop is in reach.
- Every bloom peaks earlier each year, by a tenth of a day or more. Its food comes earlier with it: more grows than last year on each of the ten days before the new peak, and less on each of the ten after the old one. A peak's date is rounded to a day, and no day of that year grows more food at that stop. From year to year that date often stays the same, but it never gets later, and it gets earlier in any ten years. The peak that a stop's line and its ~ figure go by never moves later from one day to the next. That it's the latest journey's, and that the line prints it, are only tested.
- Where landings share a cell of the chart, it picks one with the worst fishing: poor, then thin, then good. Averaging and grading a stay, breaking a tie and drawing the arrow are only tested.
- The verdict goes by the exact share of the terns that's left: the chain is frayed from 40%, has held from 75%, and the terns thrive from 100%. The last tern has gone just when none is left. Taking the two counts, and each verdict's words and color, are only tested.

## What's only tested
Which of the possible stops a flock prefers, when it moves on, how good it remembers the fishing to be, and how many birds hatch and die. How much a bird can catch from a stock, and how fast the blooms move. That a reserve makes a bloom linger, and that good reserves save terns, as following the stars does, which holds over several globes but not on every one. That a globe's yearly counts stay the same from one version to the next, which is checked on three globes. The globe's distances, and which stops they put in sight. What the survey makes of each day, that a line which tells of hunger has a hollow arrow in its row, the report's counts of landed, late and hungry birds and its marks for reserves, that a key protects the chosen stop, that a running game pauses at New Year, that all writing can be read in 16 colors, 256 or more, and everything on the screen. Overflow and indexes that the compiler couldn't prove safe are checked at run time.

## Where things are
In src/, `atlas`, `food`, `wind`, `route`, `flock`, `reserves`, `census`, `survey` and `logbook` are the parts of the simulation, and `world` runs them a day at a time. `app` is the state of the interface, `view` has the keys and the layout, and `globe`, `chart`, `trend`, `roster`, `register`, `report`, `caution` and `cards` draw the pages. `stars` picks the report's stars. NOTES.md has the rules in more detail.
