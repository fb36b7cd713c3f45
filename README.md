# Everybody Moves on Saturday

This is a terminal game about a town where every lease ends on the same Saturday. You run the
housing office for six years, and try to get each household into a home that suits it. Nobody can
move in until the people before them are out, so one vacancy can set off a long chain of moves, and
one change of heart can stop it.

A **grumble** measures how badly a home suits a household. It grumbles twice for each missing room,
once for each spare room, and once for each district between home and work. If two Saturdays in a
row leave it with 2 grumbles or more, it leaves town, and a star by its name warns you of that. Your
score is the grumbles left on each Saturday night, plus 10 for each household that leaves. Lower is
better.

## Playing a year

    stet build
    tmp/main             # a random town
    tmp/main --seed 1    # the same town every time

Type one command on each line. `help` lists the commands and the prices. A game isn't saved.

1. **On Monday** you plan. `offers` lists moves that would help, `approve` promises a home to a
   household, and `cancel` takes the promise back. `build` orders an apartment, up to two a year.
   `unbuild` calls off the newest of this year's for a full refund, unless it's promised to someone.
   Hire some `vans`, and type `plan` to see the moves and a forecast of when the day would end.
2. **On Friday,** which `next` brings, some movers may back out, and a new apartment may be late. The
   moves that depended on them are reconsidered. You can approve two more moves and hire at double the
   price, but you can't build or unbuild.
3. **On Saturday** the moves play out in a log. The day doesn't begin until they can all be finished
   by midnight, with the overtime paid, so you may have to hire more or cancel some.
4. **On Sunday** the office is closed, and `next` brings the next year's requests.

Moves that end at an empty home make a **chain**. Households that take each other's homes make a
**circle**, which needs either `storage on` or a second van, so that one load has somewhere to wait.
You can promise a home before its tenant has a move. A move is **stuck** while it waits, however far
ahead, for a household that has no move or a home that won't be finished.

Here is a year in town 1, with a chain and a circle. You type what follows each `>`.

```
> approve wren o16
The Wrens are promised O16. That frees H5.
> approve amari h5
The Amaris are promised H5. That frees H6.
> approve chen o14
The Chens are promised O14, where the Nguyens want to leave but have no move
approved. That frees O13.
> approve nguyen o13
The Nguyens are promised O13. That frees O14 for the Chens.
> vans 2
You have 2 vans, with 300 crowns left. The day would end at 13:45.
> next
FRIDAY
  The telephone doesn't ring. Nobody has backed out.

A chain of 2, from the vacancy at O16:
  Wren     H5  -> O16  grumbles 2 -> 0  keen
  Amari    H6  -> H5   grumbles 1 -> 0  willing
A circle of 2, where the first load has to wait somewhere:
  Nguyen   O14 -> O13  grumbles 1 -> 0  willing
  Chen     O13 -> O14  grumbles 2 -> 0  keen
You have 2 vans, with 300 crowns left. The day would end at 13:45.

There's time tonight for 2 more approvals. Hiring now costs double, with no
refunds. Type next to begin Saturday.
> next
SATURDAY
  08:00  Every lease in town ends. The yard opens its gates.
  09:15  Van 2 has emptied H6 of the Amaris' 3 beds, table and parrot cage.
  09:25  Van 2 parks outside H5 with the Amaris' things, until the Wrens are
         out.
  09:30  Van 1 has emptied H5 of the Wrens' 3 beds, table and grandfather clock.
  09:30  Van 2 unloads the Amaris into H5. The parrot has picked up a new word
         from the crew.
  10:10  Van 1 unloads the Wrens into O16. The grandfather clock strikes
         thirteen in the hall.
  11:45  Van 2 has emptied O14 of the Nguyens' bed, table and grandfather clock.
  11:55  Van 2 parks outside O13 with the Nguyens' things, until the Chens are
         out.
  12:30  Van 1 has emptied O13 of the Chens' 2 beds, table and fish tank.
  12:30  Van 2 unloads the Nguyens into O13.
  12:40  Van 1 unloads the Chens into O14. The fish ride in last, in a soup
         tureen.
  13:45  The last bed is in, and every household has its key.

4 households moved, and the town went from 16 grumbles to 10.
Your score so far is 10. Type next for next year.
```

`ways` finds whole chains and circles for you, and lists the five that are worth most. `ways NAME`
lists those that begin with one household, and `take` approves all of a way's moves at once. In the
year above, `ways amari` and `take 3` would have made the first two promises.

The crews don't look for the best possible timetable. Each van takes the next trip on a list, so
canceling a move can make the day longer, and even push it past midnight. If the forecast had the
day ending by midnight, `cancel` then says so, and gives the new forecast. It compares only the
forecasts just before and just after it, and there's none while a move is stuck. So a day that gets
longer by way of a stuck move gives no warning.

## What's proved, and what's only tested

### The three promises of SPEC.md

All three are proved.

1. **Nobody unloads into a home that's still occupied** by someone's furniture (src/street.stet).
2. **If a move falls through, every move that depends on it is reconsidered before the day begins.**
   Reconsidering leaves no move stuck, and Saturday never begins with one (src/fallout.stet,
   src/day.stet).
3. **Each household ends the day with exactly one home and all its own furniture,** which travels as
   one load. That's the home that it was promised, or else its old one. It's always finished, and never
   shared (src/town.stet, src/game.stet).

It's only tested that the printed log tells what happened, and that `next` reconsiders the moves
that Friday evening's orders leave stuck. The tests play whole games at random, and follow the log
as a reader would.

These proofs, and all those below, are about the game's state and the reports that it hands to the
screens, and stop short of what's typed and printed. They take the grumbles, the prices and the
timetable as the code works them out, and they trust Stet's libraries.

### Approving moves

It's proved that on Monday a household can be promised any other finished home that's no worse for
it and isn't promised to someone else. No home is ever promised twice, or to a household that would
grumble more there. On Friday each new promise also takes one of the evening's approvals, and a
household that backed out stays put, with its home promised to nobody. A move is judged stuck
exactly when approving it would put it in one of the plan's stuck chains. Nobody changes homes
before Saturday, and an order of any kind that's refused changes nothing.

It's only tested that `approve` and `offers` print that judgment, that `offers` lists only moves
that can be approved, and that any swap that it suggests can be approved whole.

### Reconsidering

It's proved that when Friday comes, the promises change just as its setbacks and reconsidered moves
say, and that reconsidering always ends and can't crash. A household is only reconsidered if its new
home isn't coming free, so moves that depend only on each other and on finished, empty homes are
left alone. It gets the best home that's free when its turn comes, and stays only if none beats its
own. A finished home is free if it isn't promised and any tenant has a move, even a stuck one, so a
household can lose its replacement too. The report names each reconsidered household once, and no
other, with the home that it was promised and where it ends up.

The printing of that report, the order of its lines and the odds of the setbacks are only tested.

### Saturday and its forecast

It's proved that each mover, and nobody else, is in exactly one chain or circle. Saturday is only
refused if a move is stuck, movers have no van, a circle has one van and no storage, the day runs
past midnight, or the overtime is more than the cash. With no moves it's never refused, and costs
nothing. Holding it can't hang or crash, short of a day so long that the clock overflows.

It's also proved that a day that ends by midnight ends no later with storage or with more vans. That
leaves out their price, which can take cash that the overtime needed. A cancel reports a longer day
exactly when the forecast just before it ends by midnight, and the one just after it ends later. If
either has no timetable, it reports nothing.

The timetable itself is only tested, and so is which days run past midnight. The tests pin a few
days to the minute, and follow every plan for five households with one to three vans, and random
plans for a whole town. It's also only tested that the crews use storage when it's quicker, how they
break ties, and that `cancel` prints its warning with the same forecast as `plan`.

### Money, hiring and building

It's proved that the cash is never negative, and that only building, unbuilding, hiring, overtime
and the yearly grant change it. Building and overtime take exactly their price. On Friday, a van or
storage that's already paid for is free to take again, and any other costs double. Building and
hiring change no promise, and only hiring changes what's hired for Saturday. Each year starts with
nothing hired or paid for, nobody barred for backing out, and all its apartments and approvals still
to use.

It's also proved that on Monday the office can hire or build whatever it can pay for, within the
limits. Building adds just the apartment that was ordered. Only this year's newest can be called
off. That always works on Monday if nobody is promised it, and never otherwise. Its price comes back
once, and no other home, promise or hire changes. Building one and calling it straight off leaves
the game as it was, even Friday's luck, except that building ends the list of ways.

The prices are only tested. So are the amounts that Monday's hiring charges and refunds, and that
the limits on apartments and on Friday's approvals are both two.

### Ways

It's proved that everything on a list is a whole chain or circle of up to four new moves, whose
first household loses a grumble or more. On Friday it has no more moves than there are approvals
left. A way is only left off a full list of five, and is then worth no more than any of them. For
`ways NAME`, that holds among the ways that begin with that household. Listing changes nothing but
the list, not even Friday's luck.

It's also proved that any listed way can be taken whole. That makes just its own promises, leaves
none of them stuck, and on Friday takes an approval for each. The list lapses when a promise or the
day changes, or an apartment is built. Calling one off ends the list only if a listed way needs it.

Each way's figures, and so its worth, are only tested. So are whether it's called a circle, the
order of a list and its ties, that the same moves are listed once, that `ways NAME` lists no other
household's, and that the search ends. In random games, every list is compared with a slow model's.
It's also only tested that `take` leaves the same game as approving by hand, that looking, hiring
and mistakes leave the list, and when `ways` is refused.

### The rest

How grumbles are counted, the score, the other screens and the reading of commands are only tested.
So are the changes between years, that the news tells them all, and that those who stay in town keep
their homes and heirlooms meanwhile.

A few things aren't proved, but are checked as the game runs. An order names one of the town's
households and homes, and the days come in their order. The game only asks whether a move would be
stuck if nobody else is promised that home. Newcomers take an empty home, and there's a surname left
for them. When the log names the household that a van is waiting for, there is one.

## Finding the checks

Run `stet prove --thorough`, and then `stet test --thorough --scripts`.

- Claims stand beside the code that they're about. src/plans.stet, src/fallout_rules.stet and
  src/way_rules.stet define their terms apart from that code, and src/proofs/ has the longer proofs.
- src/play/ has the tests that play the game by typing, in a file for each subject. Each has its
  scripted scenes first, and then any rules that random games are held to. The players, the shared
  scenes, the readers of screens and the slow model of `ways` are in src/play/helpers/.
- A module's own tests are beside it, and test/play.sh plays the built game in its largest town.
