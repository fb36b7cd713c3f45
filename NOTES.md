# Notes

## Open questions
- SPEC.md doesn't say what "reconsidered" means. Here a household whose new home won't come free is
  given the best other home that will, if that beats the one it has. Otherwise it stays, and whoever
  wanted its home is reconsidered in turn.
- SPEC.md doesn't say what happens when there aren't enough vans. Here Saturday doesn't begin until
  the moves can all be finished, so the player has to hire more or cancel some.

## Rules that must always hold
1. Nobody unloads into a home that's still occupied.
2. Each household ends Saturday with exactly one home, and shares it with no other.
3. Each household ends Saturday with all its own furniture, and nobody else's.
4. If a move falls through, every move that depends on it is reconsidered before the day begins,
   and the moves that don't depend on it are left alone.
5. No home is promised to two households, and nobody is moved to a home that suits them worse.
6. The office never spends money that it doesn't have, and an order that's refused changes nothing.
