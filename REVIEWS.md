# Reviews

## 2027-01-08, after `unbuild`

### What was tried
- 6,000 whole games of random orders through the built program, against a separate model of NOTES.md
  and `help`. It compared the cash, the offers, about 60,000 lists of ways, 7,000 refunds by `unbuild`,
  who leaves town and the score, and it followed Friday's reports and Saturday's logs. Nothing
  differed or crashed, and no answer took over 0.03 s. It didn't model the timetable's minutes, or
  measure Friday's odds.
- Plans made by `take` in 2,000 towns, each with one to six vans.
- By hand: `unbuild` repeated, on each day, and with a promise or a list; odd case, spacing and
  numbers; the largest and smallest seeds; input that can't be read; and the game piped into itself.

### Bugs
**1. With one approval left on Friday, `offers` suggests a swap, which takes two.** This is a small one.
- Input, in town 1: `vans 2`, `next`, `approve wren o16`, `offers`.
- Right answer: no swap is suggested, since it can't be made this year. Either half can be approved,
  but never both. README.md says that `offers` lists only moves that can be approved, and the ticket
  "Stop charging the player for things that can't help" calls it wrong to offer moves that can't
  happen and waste an approval. At the same point, `ways nguyen` rightly finds no way.
- What it did: it ends with "The Chens in O13 and the Nguyens in O14 would both gain by a swap."
  `approve nguyen o13` then takes the last approval, `approve chen o14` gets "It's too late at night
  to call anyone else.", and `next` says "The Nguyens can't have O13. They stay in O14." That approval
  could have ended 2 grumbles, by `approve abbott o15`.

### For the owner to decide
1. **Should another van ever make the day later?** In town 8, `ways`, `take 5`, `vans 2` ends at
   12:55, and `vans 3` at 13:05. In town 189, `ways` and `take 1`, done twice, end at 14:40 with three
   vans and 15:10 with four. Rule 7 forbids this only for storage. The forecast does show it. In the
   2,000 towns it added 30 minutes at worst, and never any overtime.
2. **Should `unbuild` be refused for a promised apartment?** In town 1, `build h 4`, `build o 2`,
   `approve chen o20`, `unbuild` gets "O20 is promised to the Chens. Cancel their move first." The
   ticket lists no such refusal. NOTES.md asks this too.
3. **Should `unbuild` end the whole list?** In town 1, `build o 2`, `ways chen`, `unbuild`, `take 1`
   gets "There's no list to take from.", though only way 3 needed O19. The ticket says that the list
   stays, and neither `unbuild`'s answer nor `help` says that it can lapse. NOTES.md asks this too.
4. **Should `offers` and `approve` warn of a stuck move further ahead?** In town 1, after
   `approve wren o17`, `offers` lists H5 because "the Wrens are leaving", and `approve amari h5` gives
   no warning. `plan` then shows both moves under STUCK. The owner has accepted that such a home counts
   as free in reconsidering, but NOTES.md doesn't say so for these screens.

## 2027-01-08, a second look: long days, the odds and the years

The code hasn't changed since the review above, so its bug and its questions stand.

### What was tried
- 4,000 whole games through the built program, with plans as large as a town allows, and up to 30
  homes. In 24,000 Saturdays, every van's minutes added up, and the log agreed with the forecast and
  the overtime. Some ended at exactly 18:00, 18:05 or midnight, or took the last crown.
- In those games, each year's news accounted for every change to the town, Sunday's stars were the
  households that left, and 180,000 answers to `offers NAME` and `offers HOME` listed the right moves.
- The odds, which match NOTES.md. Keen, willing and wary movers backed out 5.0%, 12.7% and 33.3% of
  the time, 16.2% of apartments were late, and newcomers took 49.9% of the spare homes.
- 170,000 first-year plans in 30,000 towns, with one van more, and the long ones with one move fewer.
  Another van still never added overtime, or more than 30 minutes. One move fewer found the bug below.
- Two gaps that the owner has already accepted, which work as NOTES.md says: storage's rent taking the
  overtime's cash, and reconsidering closing a circle that one van can't do.
- A terminal with Ctrl-D, Ctrl-C and an arrow key, and replaying a random town by its number.

### Bugs
**1. Canceling a move can make the day longer, add overtime, and even get Saturday refused.** It's
rare, and `plan` does show the new time, but `cancel` doesn't.
- Input, in town 11972: `vans 2`, `ways`, `take 3`, `ways`, `take 5`, `ways`, `take 2`, `ways`,
  `take 1`, `next`, `cancel amari`, `next`.
- Right answer: Saturday goes ahead. Without the `cancel`, all eight moves are done by 23:55. Nobody
  waits for the Amaris' home, so the same vans could just leave out that trip. NOTES.md holds Saturday
  back only until the moves can be finished and paid for, and the game's own advice on overtime is
  "Cancel a move to shorten the day."
- What it did, with seven moves: "Saturday can't begin. The day would run about 1 hour past midnight.
  It needs more vans or fewer moves." Yet one move more, `approve amari h4`, lets it begin.
- It can cost money without warning too. In town 5755, `vans 2`, `ways`, `take 5`, `ways`, `take 5`,
  `next` forecasts 17:45 and no overtime. `cancel yoon`, `next` should then cost nothing, but the day
  ends at 18:05, with "Overtime cost 20 crowns." Van 1 stands parked from 12:30 to 16:35.

### For the owner to decide
1. **Should a promise that can't be kept be safer than one that can?** A reconsidered household only
   ever risks backing out of the home that it was first promised. In town 4, `approve zeller o16`,
   `next` has the Zellers back out of that empty home. But `approve zeller m10`, `next` promises them a
   better one whose tenant isn't moving, and gets "You find them O16 instead." In 5,695 towns, that
   trick got a willing household into the empty home 95% of the time, against 88% for promising it
   directly. It takes no cash or approval, and breaks no rule.
