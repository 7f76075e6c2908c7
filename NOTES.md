# Notes

## Open questions about the spec
None.

## Rules that must always hold
1. A flock only sets off for a stop that it remembers or can see, and that it expects to have the fat to reach.
2. Birds never eat more food than a stop holds.
3. Each year's census equals the last, plus chicks, minus losses, and it counts the birds that are really in the flocks.
4. The same globe with the same reserves gives the same census, every year.
5. No more than three stops are ever protected, and a reserve that has stood for a day stays until New Year.
6. Birds leave their summer homes by the calendar, and every bloom peaks earlier each year.
7. The peak date that's shown for a stop and a direction never moves later from one day to the next. Long after the term, a peak can move back past New Year, from 1 Jan to 30 Dec.
8. When the line under the chart calls a journey's fishing thin or poor, and all its landings are on the chart, that stop's row has a hollow arrow.
9. A finished year's figures and stars never change. Its report's Starved and At sea add up to its census's losses to hunger and at sea, and each stop's crossings add up to its At sea.
10. s changes nothing but the reserves and the bottom row. The census is the same as if those reserves had been set with Enter, and pressing s twice on one day is the same as pressing it once.
11. With 16 colors, 256 or more, no letter, figure or arrow is drawn in the color of its own background.

## Other rules that a player would notice

### The globe and its reserves
- A year has twelve months of 30 days. Year 0 is lived before the game opens, with no reserves, so the charts start full. If the terns declined in it, it's lived again with other weather.
- Each stop's blooms move 0.1 to 0.4 days a year, and up to 3.6 days a year more during one warm spell of ten years. At the two homes, the spell adds at most 0.8. The food follows the exact peak, and the screen shows the nearest day.
- Fishing fleets take a share of each stop's food every day, unless it's a reserve. A reserve works at once, even at a summer home, but it can't move a bloom.
- A reserve can be taken back on the day that it's placed. One that has been kept past New Year can be lifted on any day, and is new again if it's put back.

### The flocks
- Flocks turn north on 1 March and south on 16 August, each up to six days sooner or later. One that's still on its way turns around, after finishing any flight that it's on. One with too little fat to reach any stop stays until it has enough, or the wind eases.
- A flock only flies toward its goal. It sees about as far as the next stops along, and knows that morning's fishing there. It remembers the stops that it has fed at, separately for each season, and at New Year forgets one that it hasn't used for over four years. Its latest stay counts for as much as all the earlier ones. In year 0 it knows some from its parents.
- A flock expects the wind where it is to hold all the way. If the wind turns and its fat runs out, it flies on, and loses 7% of its birds a day.
- Of a flock that waits for more fat, page 4 says the first of these that fits: "full, but wary of a long flight" if it has all 60 g, "putting on fat" if its fat rose on the latest day lived, however little, and otherwise "trying in vain to put on fat".
- Birds with under 10 g of fat at a stop begin to starve. About a tenth of all birds die of age each year.
- Chicks are fed at Aurora Cape through June and July, and are counted when they fledge on 1 August. A flock that's late or thin raises fewer. The census is taken at New Year.
- Flocks don't split or merge, and one that dies out is gone.

### The chart
- Fishing is graded good, thin or poor by its average over every day that each bird ended at the stop. An arrow is drawn on the day of landing, and graded by its flock's stay so far, so it's settled once the flock has left or died out. Where landings share a cell, the chart draws the one with the worst grade, and of equals the latest.
- The chart's figures and the lines on a stop go by the latest journey and its peak. That's last year's until birds land, or are 60 days overdue. At Nether Ice, a journey with no birds becomes the latest at New Year, three days before they're overdue. The line names the year, as in "No southbound birds came in year 10."
- A whole stay counts with the journey in which the flock landed, even if it's stranded there into the next.
- The chart is centered in the page's height, and its two figures always have a space between them.
- A caution shows whether or not its stop is protected, and takes the place of nothing but the chart's legend. It goes just below the legend, or over it if there's no room below.

### The report
- The report goes by the calendar year, with both directions together. A landing counts in the year of its day, with the birds that were alive at the end of that day. It's late by its own journey's peak, which for southbound birds early in the year is last year's. It's hungry if its stay was thin or poor, going by its days up to New Year.
- A death counts in the year when it happened. Birds that run out of fat count with the stop that they left, even on the day of landing. Birds that starve on that day count with the stop where they landed.
- A stop is marked as that year's reserve if it was one on any day that was lived. One that's placed and taken back on the same day doesn't count, and nor does one that's lifted on 1 January.
- The stars are ranked by the most late birds, then the most landed, then the first in order.
- The chosen stop's crossings are listed worst first, with ties in the stops' order. If they don't all fit, the list ends with the sum of the rest.
- [ and ] stop at year 0 and at the latest finished year. Every New Year sets the report to the latest, however it's reached and whichever page is showing.
- s works whether the game is paused or running, and a starred stop that's already a reserve keeps its standing. If reserves that have to stay leave too few for the stars, the best stars get them, and a refusal names each one that stayed with no star. In a year with no star, s is refused with "Year 27 has no stars."

### The keys, the cards and the screen
- A running game pauses on 1 January before that day is lived, and a verdict that's due takes the report's place. The next Space goes back to the page that was showing, unless a key or a verdict has turned to another page since.
- A refusal stays on the bottom row until the next key, New Year or the verdict.
- The help and the verdict are cards. Under a card no days pass, the page's keys do nothing, and nothing shows beside it on its rows. Enter, Esc and ? close either one, and Space closes only the help. A game that was running then goes on.
- The verdict comes after year 25, or when the last tern dies, and pauses the game on page 5. It's green where the chain has held, orange where it's frayed, and red for worse. From then until r, the row of pages names v, which brings the latest verdict back on any page, with the judgment, figures and date of the day when it was given.
- The verdict goes by the terns that are left, as an exact share of those at the start: the chain is frayed from 40%, has held from 75%, and the terns thrive from 100%. It says that the last tern has gone only when none is left. Play can go on after it. Nothing is saved.
- The row of pages shortens "globe no. 21" to "globe 21" or "#21" when it needs the room, and always has every digit.
- With 16 colors, all writing is light, on black or blue. The two grays are both the terminal's plain white, and a mark on the globe, a bloom or a bar has blue behind it.
