#!/bin/sh
# Adds the library to another Stet project, as an agency would, and uses it from there.
set -eu

library=$(cd "$(dirname "$0")/.." && pwd)
stet new agency tool empty
cd agency
stet add "$library" agency/team_fit

cat > src/main.stet <<'END'
import io
import json
import agency/team_fit { Booking }

fn main() {
  booking = json.decode_strict<Booking>(io.read_stdin())
  report = team_fit.judge(Booking { ..booking, minutes: 90 })
  Console.print("passes: {report.passes()}, overloaded: {report.overloaded().join(" and ")}")
}
END

stet run < "$library/examples/clinic.json" > printed
echo 'passes: false, overloaded: Ana and Dee' | diff - printed
