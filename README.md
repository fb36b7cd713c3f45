# Everybody Moves on Saturday

A terminal game. Every lease in town ends on the same Saturday, and you run the housing office for
six years. You build a few apartments, approve offers and hire vans. One vacancy can set off a long
chain of moves, and a closed circle needs someone's furniture parked on a van or put in storage. On
Friday people back out, on Saturday the moves play out in a log, and the homes that people end up in
shape next year's requests. Leave as few grumbles as you can.

## Playing

    stet build
    tmp/main             # a random town
    tmp/main --seed 1    # the same town every time

Type one command on each line. `help` lists them, with the prices and the scoring, and `offers` is a
good place to start. A game isn't saved. In town 1, this sets up a chain and a swap, and goes on to
Friday and then Saturday:

    approve wren o16
    approve amari h5
    approve chen o14
    approve nguyen o13
    vans 2
    next
    next

Here's part of that day's log:

    09:25  Van 2 parks outside H5 with the Amaris' things, until the Wrens are
           out.
    09:30  Van 1 has emptied H5 of the Wrens' 3 beds, table and grandfather clock.
    09:30  Van 2 unloads the Amaris into H5. The parrot has picked up a new word
           from the crew.

`ways` finds whole chains and circles for you, and lists the five that are worth most. `ways NAME`
lists those that begin with one household, and `take` approves all of a way's moves at once. In town
1, `ways amari` includes this one, which `take 3` would approve:

    Way 3, a chain: 3 grumbles fewer, 83% sure.
      Amari    H6  -> H5   grumbles 1 -> 0  willing
      Wren     H5  -> O16  grumbles 2 -> 0  keen

On Monday, `unbuild` calls off the newest apartment that you ordered this year, and gives its price
back. If you've promised it to someone, cancel their move first. If a listed way needs it, the list
lapses.

The crews don't look for the best possible timetable. Each van takes the next trip on a list, so
canceling a move can make the day longer, and even push it past midnight. If the forecast had the day
ending by midnight, `cancel` then says so, and gives the new forecast. It compares only the forecasts
just before and just after it, so a day that gets longer by way of a stuck move gives no warning.
Another van never makes the day longer, since the crews leave vans in the yard if that's quicker. You
still pay for those.

## How sure it is

**Proved**
- Nobody unloads into a home that still has someone's furniture in it (src/street.stet).
- Each household always has exactly one home, which is finished, and shares it with no other. No home
  is promised twice, or to a household that would grumble more there (src/town.stet).
- Each mover is in exactly one chain or circle, and nobody else is in any (src/chains.stet).
- A move is judged to be stuck exactly when approving it would put it in one of the plan's stuck
  chains. That `approve` and `offers` print that judgment is only tested (src/ways.stet).
- The vans always finish, and take each household's furniture, which travels as one load, to the home
  that it was promised. Everyone else's stays where it is (src/day.stet).
- Each household ends Saturday in the home that it was promised, or else in its old one, and owns the
  same furniture. Nobody changes homes earlier in the week (src/game.stet).
- Saturday is only refused if a move is stuck, movers have no van, a circle has one van and no
  storage, the timetable runs past midnight, or the overtime is more than the cash. Holding it can't
  hang or crash, short of a day so long that the clock overflows (src/day.stet, src/game.stet).
- With the same moves and vans, a day that can be finished by midnight without storage can be with
  it, and ends no later. That leaves out the rent, which can take cash that the overtime needed
  (src/day.stet).
- With the same moves and storage, a day that some vans can finish by midnight can be finished with
  more, and ends no later. That leaves out the vans' price, too (src/day.stet).
- A cancel reports that it makes the day longer exactly when the day would have ended by midnight, and
  now ends later or runs past midnight. A cancel that leaves a move stuck leaves no timetable to
  compare (src/game.stet).
- A Saturday with every move canceled is never refused, and costs nothing (src/game.stet).
- Saturday never begins with a move into an unfinished home, or the home of someone who's staying.
  Reconsidering always comes to an end, can't crash, and leaves no such move (src/fallout.stet).
- When Friday comes, the promises change just as its setbacks and reconsidered moves say
  (src/game.stet).
- A household is only reconsidered if its new home isn't coming free. Moves that depend only on each
  other and on finished, empty homes are left alone (src/game.stet, src/plans.stet).
- A reconsidered household gets the best home that's free when its turn comes, and stays only if none
  beats its own. A finished home is free if it isn't promised and any tenant has a move approved. That
  move may itself be stuck, so a household can lose its replacement home too (src/plans.stet).
- The report of reconsidering names each reconsidered household exactly once, and no other, with the
  home that it had been promised and the one that it ends up with (src/fallout.stet).
- The office's cash is never negative. Building and overtime take exactly their price, calling off an
  apartment gives exactly its price back, and each year adds the grant. Nothing else changes the cash,
  except hiring vans or storage and giving them back. That Monday charges and refunds the right
  amounts for those is only tested (src/game.stet).
- An order that's refused changes nothing (src/game.stet).
- On Friday, any van or storage that was hired when the evening began, or has been since, is free to
  take again. Each further van, and storage that isn't paid for yet, costs double (src/game.stet,
  src/prices.stet).
- On Monday the office can hire whatever it can pay for, and build whatever it can pay for up to the
  year's limit. It can promise a household any other finished home that's no worse for it and isn't
  promised to someone else (src/game.stet).
- On Friday it can make such promises while the evening's approvals last, and each new one takes an
  approval. The only exception is that a household that backed out can't be promised a home, and nobody
  can be promised its home (src/game.stet).
- Building adds just the apartment that was ordered, which counts once toward the limit. Building and
  hiring change no promise, and nothing but hiring changes what's hired for Saturday (src/game.stet).
- Only the newest of this year's apartments can be called off. That always works on Monday if nobody
  is promised it, and never otherwise. It's then gone from the town and from the year's count, so it's
  refunded only once. No other home, promise or hire changes, and the list of ways stays unless one of
  them needs that apartment (src/game.stet).
- Building an apartment and calling it straight off leaves the whole game as it was, even Friday's
  luck, except that building ends the list of ways (src/game.stet).
- Each new year starts with nothing hired or paid for, nobody barred for backing out, and all of its
  apartments and Friday approvals still to use (src/game.stet).
- Any way on the current list can be taken whole. That promises each of its movers its home, changes
  no other promise, and leaves none of its moves stuck, however far ahead they wait. On Friday it takes
  one approval for each move, and nothing else changes but the list (src/game.stet).
- Listing ways changes nothing but the list, not even Friday's luck. The list lapses when any promise
  changes, an apartment is built or the day changes (src/game.stet).
- Everything on a list is a way: a whole chain or circle of up to four new moves, whose first household
  loses a grumble or more. On Friday it has no more moves than there are approvals left
  (src/way_rules.stet).
- `ways` only leaves a way off a full list of five, and it's then worth no more than any of them. For
  `ways NAME`, that holds among the ways that begin with that household. The figures that make up a
  way's worth are only tested (src/ways.stet).

The proofs are about the game's state and the reports that it hands to the screens, and stop short of
what's typed and printed. They take the grumbles, the prices and the timetable as the code works them
out, and they trust Stet's libraries.

**Checked as the game runs**
- An order names one of the town's households and homes, and the days come in their order.
- The game only asks whether a move would be stuck if nobody else is promised that home.
- Newcomers take an empty home, and there's a surname left for them.
- When the log names the household that a van is waiting for, there is one.

**Only tested**
- That the printed log tells what happened. The tests play whole games at random, and follow the log
  as a reader would.
- That `offers` lists only moves that can be approved, and none when the office can't approve any,
  and that it only suggests a swap that can be approved whole.
- That `approve` warns exactly when `plan` would show the move under STUCK, and that `offers` then says
  "stuck" and not "leaving".
- Each way's figures and whether it's a circle, the order of a list and its ties, that the same moves
  are listed once, and that `ways NAME` lists no other household's. In random games, the tests compare
  every list with a slow model that approves each possible way by hand. That the search ends is only
  tested too.
- That `take` leaves the same game as approving its moves by hand, down to Friday's luck.
- That looking, hiring and mistakes leave the list of ways, and when `ways` is refused.
- That Friday's reports print the outcomes of reconsidering, and the order of their lines.
- That `cancel` prints its warning of a longer day, with the same forecast as `plan`.
- That `next` reconsiders stuck moves before it begins Saturday.
- The timetable, and so which days run past midnight. The tests pin a few days to the minute, and
  follow every plan for five households with one to three vans, and random plans for a whole town.
- That the crews do use storage when it's quicker, and that on a tie they use the most vans, and then
  storage.
- How grumbles are counted, the prices, the odds of Friday's setbacks, and that the limits on
  apartments and on Friday's approvals are both two.
- The changes between years, that the news tells them all, and that everyone who stays in town keeps
  their home and their heirloom meanwhile.
- The score, the other screens, and reading commands.
