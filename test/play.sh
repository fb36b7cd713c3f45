#!/bin/sh
# Plays the built game, $PROGRAM. It runs in an empty folder.
set -eu

expect_text() {
  grep -qF -- "$1" out || { echo "expected '$1', but got: $(cat out)"; exit 1; }
}

# The example in README.md.
printf '%s\n' 'approve wren o16' 'approve amari h5' 'approve chen o14' 'approve nguyen o13' \
  'vans 2' next next | "$PROGRAM" --seed 1 > out
expect_text 'Van 2 unloads the Amaris into H5.'
expect_text '4 households moved, and the town went from 16 grumbles to 10.'

# A whole game in a random town ends by itself, though its input doesn't.
yes next | "$PROGRAM" > out
expect_text "THE COUNCIL'S VERDICT"

# A huge line, and one that isn't text, are only mistakes. The last line needs no line ending.
{ head -c 10000000 /dev/zero | tr '\0' x; printf '\noffers \377\033\r\nquit'; } | "$PROGRAM" > out
expect_text "That isn't a command."
expect_text 'No household has that name.'
expect_text 'You leave the keys on the desk.'

# The town at its largest, with 30 homes, in a year when there are a great many ways.
{
  for year in 1 2 3 4 5; do printf '%s\n' 'build m 3' 'build m 2' next next next; done
  printf '%s\n' 'build m 2' 'build m 3'
  yes ways | head -n 20
  echo 'take 5'
} | "$PROGRAM" --seed 89 > out
expect_text 'Work starts on M30'
expect_text 'Way 5 is approved.'

# Calling off the largest town's last apartment, over and over, makes no money and loses none.
{
  for year in 1 2 3 4 5; do printf '%s\n' 'build m 3' 'build m 2' next next next; done
  echo 'build m 2'
  yes "$(printf 'build h 4\nunbuild')" | head -n 20000
} | "$PROGRAM" --seed 89 | tail -n 2 > out
expect_text 'Work stops on H30. You get 300 crowns back, and have 550.'

# The largest town with a busy day and all the equipment, so each forecast weighs the most timetables.
{
  for year in 1 2 3 4 5; do printf '%s\n' 'build m 1' 'build m 2' next next next; done
  printf '%s\n' 'build m 2' 'build m 3' 'vans 6' 'storage on'
  yes "$(printf 'offers\nways\ntake 1')" | head -n 30
  printf '%s\n' 'cancel okafor' 'cancel sato' 'offers o16' 'approve okafor o16'
} | "$PROGRAM" --seed 89 > out
expect_text 'Work starts on M30'
expect_text 'You have 6 vans and storage, with 160 crowns left. The day would end at 14:35.'
expect_text 'The Okafors will stay in O17.'
expect_text '  the Quills are stuck'
expect_text 'The Okafors are promised O16, where the Quills are stuck.'
