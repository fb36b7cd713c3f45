# Notes

## Rules that must always hold
1. Nobody unloads into a home that's still occupied.
2. If a move falls through, every move that depends on it is reconsidered before the day begins, and
   the others are left alone. The report names each reconsidered household exactly once, with its real
   outcome.
3. Each household ends Saturday with exactly one home, which it shares with no other, and with all its
   own furniture and nobody else's.
4. No home is promised to two households, and nobody is moved to a home that suits them worse.
5. The office never spends money that it doesn't have, and an order that's refused changes nothing.
6. The office never pays twice for the same van or storage in one year.
7. The office gets back exactly what it paid for an apartment that it calls off, and only once. Calling
   one straight off leaves the cash, the town, the year's limit and Friday's luck as if it had never
   been ordered.
8. With the same moves, neither storage nor another van ever makes a day end later, or pushes it past
   midnight. This is about the timetable alone: the hire goes through at its price, even if that takes
   cash that the overtime needed, and the forecast then warns.
9. No cancel makes a day that would have ended by midnight end later without saying so. It compares
   only the forecasts just before and just after it, and says nothing if either has no timetable. So a
   day that gets longer by way of a stuck move gives no warning, and nor does one that already ran past
   midnight.
10. `approve` warns exactly when `plan` would show that move under STUCK.
11. `offers` never suggests a swap that can't be approved whole, so with one approval left it suggests
    none.
12. Any way on the current list can be taken whole, which is the same as approving its moves by hand.
    That leaves none of them stuck, and changes no earlier promise.
13. No way that's left off a list is worth more than one on it, and listing changes nothing else, not
    even Friday's luck.

## Other rules
These add to README.md, and to the prices in the game's `help`.

### Approving and offers
- Approving a second home for a household replaces the first.
- If a move would be stuck though the home's tenants have a move, `approve` and every form of `offers`
  say that they "are stuck". A move that closes a circle isn't stuck.
- A household that has backed out can't be approved again that year. Its home is refused to any other,
  whether or not it would suit them, and is on no list of offers. `offers HOME` says who's staying
  there. If that leaves a household no offers, `offers NAME` says which homes it would have taken, and
  why it can't.
- On Sunday, and once Friday's approvals are used up, `approve`, `take` and every form of `offers` and
  `ways` give the same refusal. But a mistyped line is still answered as a mistake, and `approve` still
  confirms a promise that's already made, and says when its household has backed out.

### Ways
- A way's moves are ones that `approve` would accept. Its first household has no move yet, and each
  tenant that has no move goes next, perhaps as a favor. It ends at an empty home, the first household's
  own, or one whose tenant has a move. It doesn't count if `plan` would then show it under STUCK, and
  it's "a circle" if `plan` would show it in one.
- A way's worth is the grumbles that its own moves lose, plus 10 for each starred mover that it brings
  down to 1 grumble or none, all times its exact chance. That's the chance that none of its movers
  backs out, nor anyone that they wait for, and that no apartment they depend on is late. It's 100%
  on Friday evening, and is shown to a whole percent, halves up.
- Ties in worth go to fewer moves, then to the lower number of the first household's home, and then of
  each new home in turn. The same moves are listed once, in their best place.
- `ways NAME` is refused for a household that has a move, or has backed out.
- `take` uses the latest list. Any whole number that isn't on it, even a negative or a huge one, gets
  "The list has no such way."
- The whole list lapses when any promise changes, an apartment is built, one that a listed way needs is
  called off, the day changes, or `ways` finds none. Nothing else ends it, and undoing the change
  doesn't bring it back.

### Friday
- A mover backs out 1 time in 20 if it would lose 2 grumbles or more, 1 in 8 if it would lose 1, and 1
  in 3 if none. That's only drawn as Friday begins, so nobody backs out of a home that's approved that
  evening, or that reconsidering finds, even though that can make a stuck promise the safer one.
- A new apartment is late 1 time in 6. It's ready the next year, and isn't refunded.
- Every stuck move is reconsidered as Friday begins, whether or not a setback caused it. If the
  evening's orders leave more, `next` reconsiders those, and stops to show the outcome. Either time, it
  may close a circle that the hired vans can't do. The report gives each household the home that it was
  promised before that reconsidering, and its lines go by when each was last reconsidered.

### Building, vans and storage
- Calling off an apartment frees its number, and its place among the year's two.
- At most six vans can be hired, and each carries one household's furniture at a time.
- On Monday, whatever is given back is refunded in full, and is no longer paid for. On Friday nothing
  is refunded, and whatever was hired when the evening began, or has been since, stays paid for. A van
  never pays for storage, or storage for a van.
- Each circle's lightest load waits on its van, or else they all go through storage. Of the choices of
  storage and number of hired vans that can do the moves, the crews take the one that ends the day
  soonest. On a tie they use the most vans, and then storage. The forecast, the log, the overtime and
  the midnight limit all go by that choice, and whatever is left unused is still hired and paid for.

### Between years
- Each year eight households grow, shrink or change jobs, or all of them if there are fewer. A spare
  room makes growing likelier, and a missing one makes shrinking likelier.
- Each empty home beyond two has an even chance of being taken by newcomers. That leaves out late
  apartments, and the homes of households that are only now leaving town.
- Nobody leaves town after the last year.

### Typing
- A name may be typed in the plural, an address by its number, and a district by its first letter.
  Finch's plural is printed as "Finches", and may be typed as `finches` or `finchs`.
- The end of the input ends the game, with exit code 0.
