# Notes

## Rules that must always hold
1. Nobody unloads into a home that's still occupied.
2. Each household ends Saturday with exactly one home, and shares it with no other.
3. Each household ends Saturday with all its own furniture, and nobody else's.
4. If a move falls through, every move that depends on it is reconsidered before the day begins,
   and the moves that don't depend on it are left alone.
5. No home is promised to two households, and nobody is moved to a home that suits them worse.
6. The office never spends money that it doesn't have, and an order that's refused changes nothing.
7. Renting storage never makes a day end later, or pushes it past midnight. This is about the
   timetable alone: the rent stands, even if it takes cash that the overtime needed.
8. The office never pays twice for the same van or storage in one year.
9. Friday's report names each household whose promise was reconsidered exactly once, with its real
   outcome.
10. Any way on the current list can be taken whole. That leaves none of its moves stuck, and changes
    no earlier promise.
11. No way that's left off a list is worth more than one on it.
12. Listing ways changes nothing, even Friday's luck, and taking a way is the same as approving its
    moves by hand.
13. The office gets back exactly what it paid for an apartment that it calls off, and only once.
14. Building an apartment and calling it straight off leaves the cash, the town, the year's limit and
    Friday's luck as if it had never been ordered.
15. No cancel makes a day that would have ended by midnight end later without saying so. It compares
    only the forecasts just before and just after it, so a day that gets longer by way of a stuck move
    gives no warning.
16. `offers` never suggests a swap that can't be approved whole.
17. `approve` warns exactly when `plan` would show that move under STUCK.
18. With the same moves and storage, another van never makes a day end later, or pushes it past
    midnight. This is about the timetable alone: the van's price stands.

## Other rules
The game's `help` gives the prices, the grumbles and the scoring.
- A year has three stops: Monday for planning, Friday evening, and Sunday, when orders are refused.
- A move can be approved before the home's tenant has one. If that's still so on Friday, it's stuck,
  and is reconsidered like a move that fell through.
- If a home's tenant has a move, but a move into that home would be under STUCK once approved, `approve`
  and every form of `offers` say that the tenants "are stuck". A move that closes a circle isn't stuck.
- A reconsidered household gets the best other free home that beats its own. Otherwise it stays, and
  whoever wanted its home is reconsidered in turn. A home counts as free even while its tenant's move
  is stuck.
- Reconsidering may close a circle that the hired vans can't do.
- The home of a household that has backed out is refused to any other, whether or not it would suit
  them. That takes no approval, and any earlier promise stands. No list of offers includes the home,
  and `offers HOME` says who's staying there. If that leaves a household no offers, `offers NAME` says
  which homes it would have taken, and why it can't.
- On Sunday, and once Friday's approvals are used up, `take` and every form of `offers` and `ways`
  give only the refusal that `approve` would. A mistyped line is still answered as a mistake.
- With one approval left, `offers` suggests no swaps. Its table stays.
- Approving a second home for a household replaces the first.
- A way is one to four new moves that `approve` would accept, and on Friday no more than there are
  approvals left. Its first household has no move, and loses a grumble or more. Each tenant that has
  no move goes next, perhaps as a favor. It ends at an empty home, the first household's own, or one
  whose tenant has a move. It doesn't count if `plan` would then show it under STUCK, and it's "a
  circle" if `plan` would show it in one.
- A way's worth is the grumbles that its own moves lose, plus 10 for each starred mover that it brings
  down to 1 grumble or none, all times its exact chance. That's the chance that none of its movers
  backs out, nor anyone that they wait for, and that no apartment they depend on is late. It's 100%
  on Friday evening, and is shown to a whole percent, halves up.
- `ways` lists the five of greatest worth, and `ways NAME` those that begin with that household. Ties
  go to fewer moves, then to the lower number of the first household's home, and then of each new home
  in turn. The same moves are listed once, in their best place.
- `ways NAME` is refused for a household that has a move, or has backed out.
- `take` approves a way from the latest list, and uses an approval for each move on Friday. Any whole
  number that isn't on the list, even a negative or a huge one, gets "The list has no such way."
- The whole list lapses when any promise changes, an apartment is built, one that a listed way needs is
  called off, the day changes, or `ways` finds none. Looking, hiring, mistakes, refusals, calling off
  any other apartment and approving a promise that's already made leave it. `unbuild` doesn't bring
  back the list that `build` ended.
- On Friday a mover backs out 1 time in 20 if it would lose 2 grumbles or more, 1 in 8 if it would
  lose 1, and 1 in 3 if none. It can't be approved again that year.
- A household never backs out of a home that reconsidering finds it, even though that can make a stuck
  promise the safer one.
- A new apartment is late 1 time in 6. It's ready the next year, and isn't refunded.
- On Monday, `unbuild` calls off the newest of this year's apartments, which frees its number and its
  place among the year's two. It's refused while that apartment is promised, even if the year's other
  one isn't.
- Friday evening allows two approvals, which never fall through by chance, and no building.
- On Monday, whatever is given back is refunded in full, and is no longer paid for. On Friday nothing
  is refunded, but whatever was hired when the evening began, or has been since, is free to take
  again. Only vans beyond that number, and storage that isn't paid for yet, cost double. A van never
  pays for storage, or storage for a van, and nothing carries into the next year.
- If Friday evening's changes leave a move stuck, `next` reconsiders it and stops to show the outcome.
- Either report gives a household one line, with the home that it was promised before that
  reconsidering and where it ends up. The lines go by when each was last reconsidered.
- Saturday doesn't begin until the moves can all be finished, by midnight and with the overtime paid.
  Till then the player has to hire more or cancel some.
- If the forecast had the day ending by midnight, and a cancel makes it end later or run past midnight,
  the cancel goes through, and adds "That makes the day longer." and the new forecast. It says nothing
  about a day that already ran past midnight, or that has no timetable before or after.
- At most six vans can be hired, and each carries one household's furniture at a time.
- A circle's lightest load either goes through storage, or waits on its van, which takes two vans.
- With storage and two vans or more, the crews send every circle through storage or none, whichever
  ends the day sooner. On a tie, or with one van, they use storage. The forecast, the log, the overtime
  and the midnight limit all go by that way, and unused storage still costs its rent.
- The crews use whichever number of the hired vans ends the day soonest, and on a tie the most. A number
  that can't do the moves doesn't count, and storage is chosen for each number as above. The forecast,
  the log, the overtime and the midnight limit are as if only that number had been hired. A van that's
  left in the yard is still hired and paid for.
- `storage on` goes through even if its rent leaves too little for the overtime. The forecast warns.
- Each year eight households grow, shrink or change jobs, or all of them if there are fewer. A spare
  room makes growing likelier, and a missing one makes shrinking likelier.
- Between years, each empty home beyond two has an even chance of being taken by newcomers. That
  leaves out late apartments, and the homes of households that are only now leaving town.
- Nobody leaves town after the last year.
- A name may be typed in the plural, an address by its number, and a district by its first letter.
- Finch's plural is printed as "Finches", and may be typed as `finches` or `finchs`.
- The end of the input ends the game, with exit code 0.
