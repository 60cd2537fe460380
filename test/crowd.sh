#!/bin/sh
# Runs the built program on 30 people, 6 languages and 12 interpreters, with relays of three.
# Everyone can work between any two languages, except that only some go straight from English to
# tactile ASL. The rest have to relay through one of four other languages.
set -eu
. "$(dirname "$0")/helpers.sh"

language() {
  case $1 in
    0) echo '"spoken English"' ;;
    5) echo '"tactile ASL"' ;;
    *) echo "\"$between R$1\"" ;;
  esac
}

participant() {
  if [ "$1" -le "$tactile" ]; then understood=5; else understood=0; fi
  echo "{\"name\": \"P$1\", \"expresses\": [$(language 0)], \"understands\": [$(language $understood)]}"
}

directions() {
  for from in 0 1 2 3 4 5; do
    for to in 0 1 2 3 4 5; do
      if [ $from = $to ] || { [ $from$to = 05 ] && [ "$1" -gt "$direct" ]; }; then continue; fi
      echo "{\"from\": $(language $from), \"to\": $(language $to)}"
    done
  done | paste -sd, -
}

interpreter() { echo "{\"name\": \"I$1\", \"directions\": [$(directions "$1")]}"; }

# Takes the modality of the four other languages, the number of tactile listeners, the number who
# work straight into their language, the exit code, and then any lines that the report has to have.
try() {
  between=$1 tactile=$2 direct=$3 expected_code=$4
  shift 4
  write_booking 3 480 "$(list participant 30)" "$(list interpreter 12)" "$(list member 12)"

  code=0
  "$PROGRAM" booking.json > out || code=$?
  [ "$code" = "$expected_code" ]
  for line in "$@"; do grep -qxF -- "$line" out; done
}

# One signed relay serves every listener, so ten need eleven people, and one more to cover rests.
try signed 10 0 0 'The team passes.'
try signed 11 0 1 '  while P30 speaks and I12 rests' 'One more person would need:'

# A tactile relay serves just one, so each listener takes two people unless one can go straight.
try tactile 7 5 0 'The team passes.'
try tactile 8 5 1 '  while P30 speaks and I1 rests' 'One more person would need:'
try tactile 9 5 1 '  while P30 speaks' 'One more person would not be enough.'
