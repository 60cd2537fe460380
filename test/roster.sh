#!/bin/sh
# Runs --suggest on a roster of 200, for six participants in four languages. Each interpreter works
# between English and one of twelve languages. The three that are needed come last in each dozen, so
# that nearly every other choice of six is tried first. It's also run with requests.
set -eu
. "$(dirname "$0")/helpers.sh"

# Every participant asks for these people.
requests=

language() {
  case $1 in
    0) echo '"tactile ASL"' ;;
    english) echo '"spoken English"' ;;
    *) echo "\"signed S$1\"" ;;
  esac
}

participant() {
  case $1 in
    1 | 2) own=$(language english) ;;
    3 | 4) own=$(language 10) ;;
    5) own=$(language 11) ;;
    6) own=$(language 0) ;;
  esac
  echo "{\"name\": \"P$1\", \"expresses\": [$own], \"understands\": [$own], \"requests\": [$requests]}"
}

# Those past the last tactile interpreter have S1 where they would have had tactile ASL.
interpreter() {
  a=$(language english)
  b=$(language $(($1 % 12 == 0 && $1 > last_tactile ? 1 : $1 % 12)))
  echo "{\"name\": \"I$1\", \"directions\": [{\"from\": $a, \"to\": $b}, {\"from\": $b, \"to\": $a}]}"
}

# Takes the last tactile interpreter, take_turns and the exit code. What's printed has to begin with
# the file called expected.
try() {
  last_tactile=$1
  write_booking 3 480 "$(list participant 6)" "$(list interpreter 200)" '' "$2"

  code=0
  "$PROGRAM" --suggest booking.json > out || code=$?
  [ "$code" = "$3" ]
  head -n "$(wc -l < expected)" out | diff expected -
}

{
  echo 'Suggested team:'
  for i in 10 11 12 22 23 24; do
    echo "  book I$i"
    for later in 24 36 48; do echo "    or else I$((10 + (i - 10) % 12 + later))"; done
  done
  printf '\nThe team passes.\n'
} > expected

try 200 false 0
try 200 true 0

# I1 is no use, and is booked all the same. I190 takes the place of I22.
asked='(requested by P1, P2, P3, P4, P5, P6)'
{
  echo 'Suggested team:'
  echo "  book I1 $asked"
  echo '  book I10'
  for other in 22 34 46; do echo "    or else I$other"; done
  for i in 11 12 23 24; do
    echo "  book I$i"
    for later in 24 36 48; do echo "    or else I$((10 + (i - 10) % 12 + later))"; done
  done
  echo "  book I190 $asked"
  printf '\nThe team passes.\n'
} > expected

requests='"I190", "I1"'
try 200 false 0

{
  echo 'Suggested team:'
  for i in $(seq 200); do echo "  book I$i $asked"; done
  printf '\nThe team passes.\n'
} > expected

requests=$(list member 200)
try 200 false 0

cat > expected <<END
No team from this roster would pass. With everyone who may be booked:

The team does not pass.

Overloaded interpreters:
  I12 needs a rest partner

One more person would need:
END

try 12 false 1

requests=
try 12 false 1
try 12 true 1
