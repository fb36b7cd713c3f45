# Everybody Moves on Saturday

A terminal game. Every lease in town ends on the same Saturday, and you run the housing office for
six years. You build a few apartments, approve offers and hire vans. One vacancy can set off a long
chain of moves, and a closed circle needs someone's furniture parked on a van or put in storage. On
Friday people back out, on Saturday the moves play out in a log, and the homes that people end up in
shape next year's requests. Leave as few grumbles as you can.

## Playing

    stet build
    tmp/main             # a random town
    tmp/main --seed 1    # the same town every time

Type one command on each line. `help` lists them, with the prices and the scoring, and `offers` is a
good place to start. A game isn't saved. In town 1, this sets up a chain and a swap, and goes on to
Friday and then Saturday:

    approve wren o16
    approve amari h5
    approve chen o14
    approve nguyen o13
    vans 2
    next
    next

Here's part of that day's log:

    09:25  Van 2 parks outside H5 with the Amaris' things, until the Wrens are
           out.
    09:30  Van 1 has emptied H5 of the Wrens' 3 beds, table and grandfather clock.
    09:30  Van 2 unloads the Amaris into H5. The parrot has picked up a new word
           from the crew.

## How sure it is

**Proved**
- Nobody unloads into a home that still has someone's furniture in it (src/street.stet).
- Each household always has exactly one home, and shares it with no other. No home is promised
  twice, or to a household that would grumble more there (src/town.stet).
- Each household ends Saturday in the home that it was promised, or else in its old one, and owns the
  same furniture (src/game.stet).
- Saturday never begins with a move into an unfinished home, or the home of someone who's staying.
  Reconsidering always comes to an end, leaves no such move, and reports each offer that it changes.
  It leaves alone the moves that depend only on each other and on empty homes (src/fallout.stet).
- The office's cash is never negative, and an order that it refuses changes nothing (src/game.stet).

**Checked as the game runs**
- Each household's furniture, which travels as one load, reaches that household's home by midnight.
  The day is played out and checked before anything changes.
- Only an empty van is loaded, and only with furniture that's there.
- The home that's found for a stuck household is one that it could be offered.

**Only tested**
- That a workable plan does get carried out. The tests try every plan for five households with one to
  three vans, and random plans for a whole town.
- That the printed log tells what happened. The tests play whole games at random, and follow the log
  as a reader would.
- Which home a stuck household gets instead, the timetable, the prices, Friday's setbacks, the changes
  between years, the score, and reading commands.
