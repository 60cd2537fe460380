#!/bin/sh
# Runs the built program on a long conference: 200 participants, 25 languages and 47 interpreters.
# Each signed language has two interpreters to and from English, except S24, which has one.
set -eu
. "$(dirname "$0")/helpers.sh"

language() { if [ "$1" = 0 ]; then echo '"spoken English"'; else echo "\"signed S$1\""; fi; }

participant() {
  own=$(language $(($1 % 25)))
  echo "{\"name\": \"P$1\", \"expresses\": [$own], \"understands\": [$own]}"
}

interpreter() {
  a=$(language 0)
  b=$(language $((($1 + 1) / 2)))
  echo "{\"name\": \"I$1\", \"directions\": [{\"from\": $a, \"to\": $b}, {\"from\": $b, \"to\": $a}]}"
}

write_booking 1000 480 "$(list participant 200)" "$(list interpreter 47)" "$(list member 47)"

cat > expected <<END
The team does not pass.

Overloaded interpreters:
  I47 needs a rest partner

END

code=0
"$PROGRAM" booking.json > out || code=$?
[ "$code" = 1 ]
head -n 5 out | diff expected -
[ "$(grep -c '^  P[0-9]* to P' out)" = $((200 * 199)) ]

# I47's partner may work between S24 and any of the other 24 languages.
[ "$(sed -n 7,8p out | grep -o 'to signed S24' | wc -l)" -eq 24 ]
[ "$(sed -n 7,8p out | grep -o 'signed S24 to' | wc -l)" -eq 24 ]
