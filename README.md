# Interpreting Team Fit

A Stet library, with a small command, that decides whether a proposed team of interpreters lets
everyone at an appointment understand everyone else. It traces a chain of interpretation between
each pair of participants, and reports unsupported pairs, overloaded interpreters, and what one
more person would need.

## Running it

    stet build
    tmp/main examples/clinic.json

That team passes. Make the appointment longer, and it doesn't:

    $ sed 's/"minutes": 30/"minutes": 45/' examples/clinic.json | tmp/main
    The team does not pass.

    Overloaded interpreters:
      Dee needs a rest partner

    One more person would need:
      the credential certified
      the credential medical
      spoken English to tactile ASL, or signed ASL to tactile ASL

    Chains:
      Pat to Dr Lee: Ana (signed ASL to spoken English)
      Dr Lee to Pat: Ana (spoken English to signed ASL), then Dee (signed ASL to tactile ASL)
        to relieve Dee: no qualified chain

It exits with 0 if the team passes, 1 if it doesn't, 2 for bad input, and 3 if the report couldn't
be written.

## A booking

[examples/clinic.json](examples/clinic.json) is a whole one. A language is `signed`, `spoken` or
`tactile`, and then its name, as in `"tactile ASL"`.

| Field | Meaning |
|-|-|
| `rules.subjects` | For each subject, the credentials that every interpreter in a chain has to hold |
| `rules.max_relay` | The most interpreters in one chain, so 1 allows no relays |
| `rules.solo_minutes` | For each modality, the longest appointment that needs no rest partner |
| `subject`, `minutes` | What the appointment is about, and how long it lasts |
| `participants` | Each has a `name`, lists of languages in `expresses` and `understands`, and any `declines` |
| `required_pairs` | Such as `[["Pat", "Dr Lee"]]`. Leave it out to require every pair |
| `interpreters` | Each has a `name`, one-way `directions`, and any `credentials`. List declined ones too |
| `team` | The names of the interpreters who are proposed |

An unknown field, person or subject is refused, so that a typing slip can't cancel a decline.

## How a team is judged

- **Chains.** A qualified chain leads from a language that the speaker expresses to one that the
  listener understands, in at most `max_relay` links. Each link is a different team member, who
  lists that exact direction, holds the subject's credentials, and is declined by nobody. People
  who share a language need no links.
- **Rest.** A direction needs a rest partner if the appointment is longer than the limit for either
  of its languages. An interpreter is overloaded if taking them off all such directions would cut
  a required pair's last chain. They may do lighter work meanwhile.
- **The verdict.** A team passes if every required pair has a chain both ways, and nobody is
  overloaded.
- **One more person** needs something from each line of that section, and mustn't be declined. If
  any one person would be overloaded in turn, the report says that it takes two.

[NOTES.md](NOTES.md) has the open questions and the smaller rules.

## Using the library

`judge` in src/fit.stet takes a `Booking` and returns a `Report`, or fails with a `Mistake`. It
does no input or output. From a file in src/:

```stet
import io
import json
import ./bookings { Booking }
import ./fit

fn main() {
  booking = json.decode_strict<Booking>(io.read_stdin())
  report = fit.judge(Booking { ..booking, minutes: 90 })
  Console.print("passes: {report.passes()}, overloaded: {report.overloaded()}")
}
```

A report also has `unsupported()`, `newcomer`, `set_aside` and `routes`.

## What's proved, and what's tested

These are proved for every report that `judge` returns, in terms defined in src/promises.stet:

- The team passes exactly when every required pair has a qualified chain in both directions, and
  still has one while any one interpreter is relieved. So a team that would work is never failed.
- Every chain in the report, including each relief, is qualified. Nobody is given a direction that
  they didn't list, so skill in one signed language never stands in for another.
- No chain in the report has an interpreter whom any participant has declined.
- A route in the report has no chain only if no qualified one exists.

These are only tested, against a model that tries every chain: the lists of unsupported pairs and
overloaded interpreters, and that one more person mends the team exactly when they fit the
description. Reading a booking, which bookings are refused, the reasons given for setting someone
aside, the wording and the exit codes 0 to 2 are tested by examples.

That `judge` always finishes is only tested too. A conference of 200 people, 25 languages and 47
interpreters takes a few seconds. The search is exact, so it can take exponential time if dozens of
interpreters each offer a different way through that only they could complete.
