# Notes

## Open questions about the spec
None.

## Rules that must always hold
1. A flock only sets off for a stop that it remembers or can see.
2. A flock only sets off for a stop that it expects to have the fat to reach.
3. Birds never eat more food than a stop holds.
4. Each year's census equals the last, plus chicks, minus losses, and it counts the birds that are really in the flocks.
5. No more than three stops are ever protected, and a reserve that has stood for a day stays until New Year.
6. Birds leave their summer homes by the calendar, and every bloom peaks earlier each year.
7. When the line under the chart calls a journey's fishing thin or poor, and all its landings are on the chart, that stop's row has a hollow arrow.
8. The same globe with the same reserves gives the same census, every year. A change to the screen never alters it.
9. In every year's report, Starved and At sea add up to that year's census losses to hunger and at sea, and each stop's crossings add up to its At sea.
10. A finished year's figures and stars never change.
11. s changes nothing but the reserves and the bottom row, and pressing it twice on the same day leaves the game as pressing it once does.
12. A game played with s has the same census as one where the same reserves were set with Enter.
13. With 16 colors, 256 or more, no letter, figure or arrow is drawn in the color of its own background.
14. The peak date that's shown for a stop and a direction never moves later from one day to the next. Long after the term, a peak can move back past New Year, from 1 Jan to 30 Dec.

## Other rules that a player would notice
- A year has twelve months of 30 days. Year 0 is lived before the game opens, with no reserves, so the charts start full. If the terns declined in it, it's lived again with other weather.
- Fishing fleets take a share of each stop's food every day, and a reserve keeps them out. It can't move a bloom.
- A reserve may cost terns, so long as the game warns of it. On pages 1 to 3 and 6, Bramble Bank, Lantern Rock and the two homes show a caution whenever they're chosen, protected or not. It takes the place of nothing but the chart's legend, and protecting the stop still takes one key.
- A reserve works at once. It can be taken back until a day has passed. One that's lifted and put back is new again. The two summer homes can be protected like any other stop.
- Each stop's blooms move 0.1 to 0.4 days a year, and up to 3.6 days a year more during one warm spell of ten years. At the two homes, the spell adds at most 0.8. The food follows the exact peak, and the screen shows the nearest day.
- Flocks turn north on 1 March and south on 16 August, each up to six days sooner or later. One that's still on its way turns around, after finishing any flight that it's on. One with too little fat to reach any stop stays until it has enough, or the wind eases.
- A flock only flies toward its goal. It sees about as far as the next stops along. It remembers the stops that it has fed at, separately for each season, and forgets one that it hasn't used for over four years. Its latest stay counts for as much as all the earlier ones. In year 0 it knows some from its parents.
- A flock expects the wind where it is to hold all the way. If the wind turns and its fat runs out, it flies on, and loses 7% of its birds a day.
- Of a flock that waits for more fat, page 4 says the first of these that fits: "full, but wary of a long flight" if it has all 60 g, "putting on fat" if its fat rose on the latest day lived, however little, and otherwise "trying in vain to put on fat".
- Birds with under 10 g of fat at a stop begin to starve. About a tenth of all birds die of age each year.
- Chicks are fed at Aurora Cape through June and July, and are counted when they fledge on 1 August. A flock that's late or thin raises fewer. The census is taken at New Year.
- Flocks don't split or merge, and one that dies out is gone.
- The chart judges a landing by its flock's whole stay: the fishing is averaged over every day that each bird ended there, and graded as for the line below. While the flock is still there it goes by the days so far, and once the flock has left or died out it never changes. The arrow stays on the day of landing.
- Where landings share a cell, the chart draws the one with the worst grade (poor, then thin, then good), and of those with the same grade the latest.
- The chart's arrows cover the last twelve months, but its figures and the lines below it are about the latest journey. That's last year's until birds land, or are 60 days overdue. A ~ figure goes by that journey's peak too, and its line names the year, as in "No southbound birds came in year 10." A whole stay counts with the journey in which the flock landed, even if it's stranded there into the next.
- The chart is centered in the page's height. Its caution goes just below its legend, or over the legend if there's no room below. The chart's two figures always have a space between them.
- The report goes by the calendar year, with both directions together. A landing counts in the year of its day, with the birds that were alive at the end of that day. It's late from 10 days after its own journey's peak date, which for southbound birds early in the year is last year's. It's hungry if its stay was thin or poor, as for the arrows, going by its days up to New Year.
- A death counts in the year when it happened. Birds that run out of fat count with the stop that they left, even on the day of landing. Birds that starve on that day count with the stop where they landed.
- The report marks a stop as that year's reserve if it was one on any day that was lived. One that's placed and taken back on the same day doesn't count, and nor does one that's lifted on 1 January.
- The stars go to the three stops with the most late birds, then the most landed, then the first in order. The four cautioned stops and those where no bird landed get none, so there may be fewer than three.
- The report lists the chosen stop's crossings that lost birds, worst first, with ties in the stops' order. If they don't all fit, it ends with the sum of the rest.
- [ and ] work only on the report, and stop at year 0 and at the latest finished year. Every New Year sets the report to the latest, however it's reached and whichever page is showing.
- s works only on the report, with no card up, whether the game is paused or running. It goes by the year that's showing. It lifts each reserve with no star and protects each starred stop, and a starred stop that's already a reserve keeps its standing. With one or two stars the other reserves end up spare. With none, nothing changes, and it's refused with "Year 27 has no stars."
- s leaves a reserve that has to stay until New Year, and a refusal names each such reserve that has no star. If that leaves too few reserves for the stars, they go to the starred stops in the stars' own order: most late birds, then most landed, then first.
- A running game pauses on each 1 January, before that day is lived, and turns to the report, unless a verdict is due. The next Space that runs it goes back to the page that was showing, unless the page has been turned since, by a key or by a verdict. n, s, 6, [ and ] don't turn it.
- The row of pages shortens "globe no. 21" to "globe 21" or "#21" when it needs the room, and always has every digit.
- A refusal stays on the bottom row until the next key, New Year or the verdict.
- The verdict comes after year 25, or when the last tern dies. It goes by the terns that are left, as an exact share of those at the start: the chain is frayed from 40%, has held from 75%, and the terns thrive from 100%. It says that the last tern has gone only when none is left. It's green where the chain has held, orange where it's frayed, and red for worse. Play can go on after it. Nothing is saved.
- With 16 colors, all writing is light, on black or blue. The two grays are both the terminal's plain white, and a mark on the globe, a bloom or a bar has blue behind it.
- Nothing shows beside a card on the rows that it covers.
- Enter, Esc and ? close either card. Space closes the help, and does nothing on the verdict.
- Once there has been a verdict, v brings the latest one back on any page, and the row of pages names that key. The card keeps the judgment and figures of the day when it was given, and names that day. No days pass under it, r works on it, and a game that was running goes on when it's closed. Before any verdict, after r and on the help, v does nothing.
