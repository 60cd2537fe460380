#!/bin/sh
# Adds the library to another Stet project, as an agency would, and uses it from there.
set -eu

library=$(cd "$(dirname "$0")/.." && pwd)
stet new agency tool empty
cd agency
stet add "$library" agency/team_fit

cat > src/main.stet <<'END'
import io
import json
import agency/team_fit { Booking }

fn main() {
  booking = json.decode_strict<Booking>(io.read_stdin())
  report = team_fit.judge(Booking { ..booking, minutes: 90 })
  Console.print("passes: {report.passes()}, overloaded: {report.overloaded().join(" and ")}")
}
END

stet run < "$library/examples/clinic.json" > printed
echo 'passes: false, overloaded: Ana and Dee' | diff - printed

# A caller can build a booking without JSON, tell its mistakes apart, and name each part of a report.
cat > src/main.tests <<'END'
import agency/team_fit {
  Chain, Change, Direction, Interpreter, Language, Languages, Lineup, Link, Minutes, Mistake,
  Modality, Name, Need, Newcomer, Participant, Recruit, RelayLength, Report, Request, Rest, Route,
  Rules, SetAside, SoloMinutes, Suggestion, TooMuch, UnmetRequest, judge, suggest,
}

test "the whole interface can be used from outside" {
  asl = Language { modality: Modality.signed, name: Name("ASL") }
  english = Language { modality: :spoken, name: "English" }
  both: Languages = [asl, english]
  voicing = Direction { from: asl, to: english }
  booking = Booking {
    rules: Rules {
      subjects: Map.of_pairs([(Name("general"), List<Name>())]),
      max_relay: RelayLength(1),
      solo_minutes: SoloMinutes { signed: 60, spoken: 60, tactile: 30 },
    },
    subject: "general",
    minutes: Minutes(90),
    participants: [
      Participant { name: "Pat", expresses: [asl], understands: both, declines: ["Bo"] },
      Participant { name: "Doc", expresses: [english], understands: [english] },
    ],
    interpreters: [
      Interpreter { name: "Ana", directions: [voicing] },
      Interpreter { name: "Bo", directions: [voicing] },
    ],
    team: ["Ana", "Bo"],
  }

  report: Report = judge(booking)
  route: Route = report.routes[0]
  chain: Chain = [Link { interpreter: "Ana", direction: voicing }]
  need: Need = [voicing]
  expect route.chain == chain and route.rests == [Rest { interpreter: "Ana", relief: none }]
  expect report.newcomer == Newcomer { credentials: [], needs: [need], needs_partner: false }
  expect report.set_aside
    == [SetAside { interpreter: "Bo", declined_by: ["Pat"], missing_credentials: [] }]
  expect report.too_much == List<TooMuch>() and report.newcomer?.is_possible() == true
  expect judge(Booking { ..booking, take_turns: true }).routes == report.routes
  expect judge(Booking { ..booking, team: ["Cy"] }) fails Mistake.unknown_member("Cy")
  expect route.changes == List<Change>()

  suggestion: Suggestion = suggest(Booking { ..booking, minutes: 30, team: ["Bo"] })
  booked: List<Recruit> = [Recruit { name: "Ana", stand_ins: [] }]
  expect suggestion.lineup == Lineup { proposed: ["Bo"], kept: [], booked }
  expect suggestion.lineup?.team() == ["Ana"] and suggestion.lineup?.released() == ["Bo"]
  expect suggestion.report.passes() and suggest(booking).lineup is none

  var asking = Booking { ..booking, minutes: 30 }
  asking.participants[1].requests = ["Bo", "Ana"]
  lineup = suggest(asking).lineup
  expect lineup?.requests == [Request { interpreter: "Ana", requested_by: ["Doc"] }]
  expect lineup?.requested_by("Ana") == ["Doc"] and lineup?.released() == ["Bo"]
  request = Request { interpreter: "Bo", requested_by: ["Doc"] }
  expect suggest(asking).unmet_requests == [UnmetRequest { request, reasons: report.set_aside[0] }]
  asking.participants[1].name = "ANA"
  expect judge(asking).set_aside.map(member => member.is_participant) == [true, false]
  asking.participants[1].requests = ["Cy"]
  expect judge(asking) fails Mistake.unknown_requested("Cy")
}
END

stet test
