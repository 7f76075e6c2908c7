# Reviews

## 2027-01-07, at 5562545
Two small bugs, both in what the screen says. I found no panic, no wrong count, and no fault in `s`.

### Bugs
**1. Where no birds came, the chart judges last year's journey by this year's bloom.**
- Input: `tmp/main 1`, Enter, `n` nine times, `2`, and `k` twice for Mist Haven. Run to late December of year 10, and pause. The row ends in `~3  ~3`, and the line says "▼ Peak 19 Oct. No southbound birds came." Press `n`.
- Right answer: on 1 January of year 11, the same figures and dates. NOTES.md says that the figures and the lines are about the latest journey, which is "last year's until birds land, or are 60 days overdue". The help says that "~12 means none came, but they were due 12 days after" the peak.
- What it did: `~7  ~7`, and "▼ Peak 15 Oct. No southbound birds came." That bloom is nine months off, and the row still draws year 10's. Stops where birds did come keep year 10's peak, so one column mixes two years with nothing to say so. It's out by up to four days, from each New Year until that journey's birds land or are overdue.
- It can also make a peak's date get later, which README.md said was proved never to happen. On globe 5, press `n` twelve times and choose Kelp Narrows. On 1 January of year 13 it says "▼ Peak 29 Sep. No southbound birds came.", and on 3 January "▼ Peak 3 Oct. 210 landed 89 days after it in year 12". That happened 297 times in the terms of globes 1 to 200, with no reserves.

**2. Page 4 says that a full flock is "putting on fat".**
- Input: `tmp/main 143`, Enter, `n` thirteen times, `4`, and run through September of year 14.
- Right answer: a reason that's true, or a flock that flies on. README.md says that the page shows what each flock is doing and why, and a bird can't carry more than 60 g.
- What it did: from 8 to 23 September, "Lilac 328 ■■■■■■ 60 g at Halcyon Deep, putting on fat". It gained nothing in those 16 days, while it got later for the blooms ahead. That's the longest wait in the terms of globes 1 to 200 with no reserves, but a full flock is shown this way on about 250 flock-days a game.

### For the owner to decide
NOTES.md or README.md names each of these, so I don't count them as bugs.
- **Should `s` lift a reserve that has stood for a day?** This is the open question in NOTES.md. On globe 21, protect the first three stops, run a few days, and press `s` on page 6. No star gets a reserve, and the bottom row names the three that stay. The ticket says that `s` works on any day and lifts each reserve with no star.
- **Should a reserve that's kept past New Year be free to move all year?** On globe 21, protect Cold Skerry, press `n`, and run to 1 May of year 2. Enter lifts it, though it has stood for 120 days of that year. So it can serve the spring at one stop and the autumn at another, which a reserve placed on 1 January can't.
- **Should `r` and `q` ask first?** Nothing is saved, and either one ends a 25-year game at once.
- **Should the verdict round up?** On globe 54, `6` and then `s` and `n` 25 times each ends with "the terns are thriving", above a fall from 3,872 to 3,848.
- **Should the game itself say that the stars can do harm?** Only README.md calls them a rule of thumb. The same keys on globe 121 leave 725 terns, against 1,144 with no reserves. Three of globes 1 to 200 go that way.

### What I tried
- In the built game: a whole term of `s` and `n`, `s` twice, `s` on another page and against reserves that must stay, both verdicts, `r`, and play to year 2,842 on globe 4294967295.
- Twelve games of 1,200 random keys each, with the window resized between 1 by 1 and 160 by 50. Racing in windows of up to 500 by 150. A held key, a paste, Ctrl and Alt keys, Ctrl-Z and `fg`, bad arguments, and no terminal.
- Through a caller that isn't committed: every globe from 0 to 99,999 starts, with at least 3,235 terns. README.md's table of single reserves and its 71% for the stars both come out again. Its 40% for chasing deaths does if the four cautioned stops are left out, and is 29% if they aren't.
