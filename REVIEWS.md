# Reviews

## 2027-01-07, second review, at d50868b
Two more bugs, and again no panic and no wrong count. The code hasn't changed since the review below, so its bugs and questions are still open.

### Bugs
**1. On a terminal with 16 colors, the words that say what the keys do are invisible.**
- Input: `env -u COLORTERM -u TMUX TERM=xterm tmp/main 21`. `TERM=linux` and `TERM=screen` get the same colors.
- Right answer: text that can be read. README.md asks only for a terminal of 80 by 24, and the text is all there with 256 colors, or with `NO_COLOR=1`.
- What it did: it drew these in blue on the same blue (`ESC[0;34;44m`).
  - Every key's meaning, on the help and on the bottom row. The help's last line reads `Space   + -   n   q`, and the verdict offers `Enter   r   q`, with nothing to say that two of them throw the game away.
  - On page 4, the chosen flock's grams, where it is and what it's doing. The row stops after the bar of fat.
  - The chosen stop's zeros on page 6, and the cards' borders.

**2. A flock waits for weeks to put on fat while it loses fat every day, and page 4 says "putting on fat".**
- Input: `tmp/main 79`, Enter, `n` nine times, `4`, and run through May of year 10. Watch Lilac, at Bramble Bank.
- Right answer: a flock that flies on once the wait is costing it fat, or else a reason that's true. SPEC.md says that a flock weighs its fat before it flies, and README.md that the page shows what each flock is doing and why.
- What it did: it said "putting on fat" on every day from 3 May to 1 June, while Lilac fell from 31 g to 22 g, and lost some each day. Aurora Cape was in reach all that time. On 2 June it said "too thin to fly on". Lilac left on 7 June with 22 g, and landed with 3 g, eleven days into the chicks' season.
- It's common. In the terms of globes 1 to 200 with no reserves, it happens on about 120 flock-days a game, and for ten days or more in a row on 161 of the globes. It isn't the full flock of the review below, since these are far from full. If the cure changes when flocks leave, it changes the censuses too.

### What I tried
- In the built game: terminals with no colors, 16 and 256, looking on every page and card for text in its background's color. SIGTERM, SIGHUP, SIGINT, SIGQUIT and a closed terminal, which all end it, and the signals put the screen back. Mouse and focus reports, and keys in the kitty protocol.
- Through a caller that isn't committed, on globes 1 to 200, with no reserves and with the stars: page 4's "putting on fat" against each day's change in fat, "too thin to fly on" for a nearly full flock, and "in no hurry" for a straggler half a year late. Only the first was wrong. I played all 400 games to the last tern, which died in year 411 at the latest.
- On globes 0 to 99,999, every stop has one ahead in sight, so no flock can be stuck for want of a memory. On globes 0 to 2,999, no stop's letter hides another's at 80 by 24. On globes 1 to 60, over 60 years, the lines below pages 1 to 4 always fit, looked at once a month.
- Amber ends a term far larger than Teal. That's mostly their calendars and not their places in the list, since it turns around when the calendars are swapped.

## 2027-01-07, at 5562545
Two small bugs, both in what the screen says. I found no panic, no wrong count, and no fault in `s`.

### Bugs
**1. Where no birds came, the chart judges last year's journey by this year's bloom.**
- Input: `tmp/main 1`, Enter, `n` nine times, `2`, and `k` twice for Mist Haven. Run to late December of year 10, and pause. The row ends in `~3  ~3`, and the line says "▼ Peak 19 Oct. No southbound birds came." Press `n`.
- Right answer: on 1 January of year 11, the same figures and dates. NOTES.md says that the figures and the lines are about the latest journey, which is "last year's until birds land, or are 60 days overdue". The help says that "~12 means none came, but they were due 12 days after" the peak.
- What it did: `~7  ~7`, and "▼ Peak 15 Oct. No southbound birds came." That bloom is nine months off, and the row still draws year 10's. Stops where birds did come keep year 10's peak, so one column mixes two years with nothing to say so. It's out by up to four days, from each New Year until that journey's birds land or are overdue.
- It can also make a peak's date get later, which README.md said was proved never to happen. On globe 5, press `n` twelve times and choose Kelp Narrows. On 1 January of year 13 it says "▼ Peak 29 Sep. No southbound birds came.", and on 3 January "▼ Peak 3 Oct. 210 landed 89 days after it in year 12". That happened 297 times in the terms of globes 1 to 200, with no reserves.

**2. Page 4 says that a full flock is "putting on fat".**
- Input: `tmp/main 143`, Enter, `n` thirteen times, `4`, and run through September of year 14.
- Right answer: a reason that's true, or a flock that flies on. README.md says that the page shows what each flock is doing and why, and a bird can't carry more than 60 g.
- What it did: from 8 to 23 September, "Lilac 328 ■■■■■■ 60 g at Halcyon Deep, putting on fat". It gained nothing in those 16 days, while it got later for the blooms ahead. That's the longest wait in the terms of globes 1 to 200 with no reserves, but a full flock is shown this way on about 250 flock-days a game.

### For the owner to decide
NOTES.md or README.md names each of these, so I don't count them as bugs.
- **Should `s` lift a reserve that has stood for a day?** This is the open question in NOTES.md. On globe 21, protect the first three stops, run a few days, and press `s` on page 6. No star gets a reserve, and the bottom row names the three that stay. The ticket says that `s` works on any day and lifts each reserve with no star.
- **Should a reserve that's kept past New Year be free to move all year?** On globe 21, protect Cold Skerry, press `n`, and run to 1 May of year 2. Enter lifts it, though it has stood for 120 days of that year. So it can serve the spring at one stop and the autumn at another, which a reserve placed on 1 January can't.
- **Should `r` and `q` ask first?** Nothing is saved, and either one ends a 25-year game at once.
- **Should the verdict round up?** On globe 54, `6` and then `s` and `n` 25 times each ends with "the terns are thriving", above a fall from 3,872 to 3,848.
- **Should the game itself say that the stars can do harm?** Only README.md calls them a rule of thumb. The same keys on globe 121 leave 725 terns, against 1,144 with no reserves. Three of globes 1 to 200 go that way.

### What I tried
- In the built game: a whole term of `s` and `n`, `s` twice, `s` on another page and against reserves that must stay, both verdicts, `r`, and play to year 2,842 on globe 4294967295.
- Twelve games of 1,200 random keys each, with the window resized between 1 by 1 and 160 by 50. Racing in windows of up to 500 by 150. A held key, a paste, Ctrl and Alt keys, Ctrl-Z and `fg`, bad arguments, and no terminal.
- Through a caller that isn't committed: every globe from 0 to 99,999 starts, with at least 3,235 terns. README.md's table of single reserves and its 71% for the stars both come out again. Its 40% for chasing deaths does if the four cautioned stops are left out, and is 29% if they aren't.
