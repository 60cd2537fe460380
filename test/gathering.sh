#!/bin/sh
# Runs the built program on a long gathering of a host and 50 DeafBlind people. Each of those needs
# an interpreter of their own, and one more covers the rests. It has to pass in under ten seconds.
set -eu
. "$(dirname "$0")/helpers.sh"

english='"spoken English"' asl='"signed ASL"' tactile='"tactile ASL"'

host="{\"name\": \"Host\", \"expresses\": [$english], \"understands\": [$english]}"

guest() { echo "{\"name\": \"P$1\", \"expresses\": [$asl], \"understands\": [$tactile]}"; }

way() { echo "{\"from\": $1, \"to\": $2}"; }

ways="$(way "$english" "$tactile"), $(way "$asl" "$tactile"), $(way "$asl" "$english")"

interpreter() { echo "{\"name\": \"I$1\", \"directions\": [$ways]}"; }

# Takes max_relay, and then any options.
try() {
  write_booking "$1" 180 "$host, $(list guest 50)" "$(list interpreter 51)" "$(list member 51)"

  # The limit is on processor time, which a busy machine doesn't add to.
  shift
  (ulimit -t 10 && "$PROGRAM" "$@" booking.json > out)
  grep -qx 'The team passes.' out
  [ "$(grep -c '^    to relieve I[0-9]*: I' out)" = $((51 * 50)) ]
}

try 1
try 2
try 2 --suggest
