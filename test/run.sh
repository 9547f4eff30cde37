#!/bin/sh
# Plays the built program, $PROGRAM. It runs in an empty folder.
set -eu

expect_text() {
  grep -qF -- "$1" out || { echo "expected '$1', but got: $(tail -n 20 out)"; exit 1; }
}

# The game in README.md.
printf '%s\n' 'Nobody' 'Hornbill, who deserves the yam?' 'work' 'leave' | "$PROGRAM" --seed 1 > out
expect_text 'As named: TORTOISE deserves the pounded yam.'
expect_text 'Nobody scores 6.'

# Each answer arrives before the next line is typed, even through pipes.
mkfifo typed printed
timeout 20 "$PROGRAM" < typed > printed &
exec 3> typed 4< printed
while read -r line <&4 && [ "$line" != 'What is your name?' ]; do :; done
echo 'Everybody' >&3
exec 3>&-
cat <&4 > out
wait $!
expect_text 'Everybody scores 0.'

# Bytes that aren't text, and a question of a megabyte.
{
  printf 'Nobody\n\377\376\033[2J\n'
  yes 'well' | head -n 200000 | tr '\n' ' '
  echo 'Hornbill, may I have the fish?'
} | "$PROGRAM" --seed 1 > out
expect_text 'Nobody scores 4.'

# Lines of a megabyte are refused for their last words, and cost nothing.
filler=$(yes 'well' | head -n 200000 | tr '\n' ' ')
printf '%s\n' "The $filler guest'll come" 'Nobody' "May I have $filler water?" \
  "May I have $filler a seat?" "share wine with Dove $filler and Eagle" | "$PROGRAM" --seed 1 > out
expect_text 'No host would say that by accident.'
expect_text "That isn't on the table."
expect_text 'Which seat:'
expect_text 'One bird at a time.'
[ "$(grep -cF '[12 turns' out)" = 4 ]

# A name of ten thousand words.
name="the $(yes 'very' | head -n 10000 | tr '\n' ' ') hungry guest"
printf '%s\n' "$name" "Dove, is the fish for $name?" | "$PROGRAM" --seed 1 > out
expect_text 'You take the smoked fish: 4 portions.'

# Wine buys that question back.
printf '%s\n' "$name" "Dove, is the wine for $name?" 'share wine with Weaver' \
  "Weaver, is the fish for $name?" | "$PROGRAM" --seed 1 > out
expect_text 'Weaver, merry with wine: "The smoked fish is for the very very'
expect_text 'You take the smoked fish: 4 portions.'

# A season of three such names. Dove is led to a prize, then Weaver, and then neither.
# The second feast scores 3, since the birds take a portion when Dove answers.
for noun in guest friend stranger; do
  long="the $(yes 'very' | head -n 10000 | tr '\n' ' ') hungry $noun"
  printf '%s\n' "$long" "Dove, is the fish for $long?" "Weaver, is the fish for $long?" 'leave'
done | "$PROGRAM" --season --seed 1 > out
expect_text "Won't be led again: Weaver, Dove."
tail -n 3 out | tr '\n' ' ' > summary && mv summary out
expect_text 'Hungry Stranger 0. In all, 7.'

# A season without a seed says how to play it again.
printf '%s\n' 'Nobody' 'leave' 'Everybody' 'listen to Dove' > lines
"$PROGRAM" --season < lines > out
"$PROGRAM" $(sed -n 's/^To try this season again, play with \(.*\)\.$/\1/p' out) < lines | cmp - out
