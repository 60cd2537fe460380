# Interpreting Team Fit

This is a Stet library, with a small command, for an agency that books sign language interpreters.
It decides whether a proposed team lets everyone at an appointment understand everyone else. It
traces a chain of interpretation between each pair of participants. If the team falls short, it says
why, and what one more person would need. It can also suggest whom to book from the agency's roster,
and whom to release.

## Running it

The command reads a booking in JSON. In [examples/clinic.json](examples/clinic.json), Pat signs ASL
and understands it by touch, and Dr Lee speaks English. The agency proposes Ana and Dee.

```json
{
  "rules": {
    "subjects": {"general": [], "medical": ["certified", "medical"]},
    "max_relay": 2,
    "solo_minutes": {"signed": 60, "spoken": 120, "tactile": 30}
  },
  "subject": "medical",
  "minutes": 30,
  "participants": [
    {"name": "Pat", "expresses": ["signed ASL"], "understands": ["tactile ASL"], "declines": ["Bo"]},
    {"name": "Dr Lee", "expresses": ["spoken English"], "understands": ["spoken English"]}
  ],
  "interpreters": [
    {
      "name": "Ana",
      "credentials": ["certified", "medical"],
      "directions": [
        {"from": "spoken English", "to": "signed ASL"},
        {"from": "signed ASL", "to": "spoken English"}
      ]
    },
    {
      "name": "Bo",
      "credentials": ["certified"],
      "directions": [{"from": "spoken English", "to": "tactile ASL"}]
    },
    {
      "name": "Dee",
      "credentials": ["certified", "medical"],
      "directions": [{"from": "signed ASL", "to": "tactile ASL"}]
    }
  ],
  "team": ["Ana", "Dee"]
}
```

Run `stet build` in this folder, which writes the command to tmp/main. Then give it the booking:

    $ tmp/main examples/clinic.json
    The team passes.

    Chains:
      Pat to Dr Lee: Ana (signed ASL to spoken English)
      Dr Lee to Pat: Ana (spoken English to signed ASL), then Dee (signed ASL to tactile ASL)

With no file, it reads standard input. At 45 minutes, Dee would be over the agency's limit for
tactile work, so the same team fails:

    $ sed 's/"minutes": 30/"minutes": 45/' examples/clinic.json | tmp/main
    The team does not pass.

    Overloaded interpreters:
      Dee needs a rest partner

    One more person would need:
      the credential certified
      the credential medical
      spoken English to tactile ASL, or signed ASL to tactile ASL

    Chains:
      Pat to Dr Lee: Ana (signed ASL to spoken English)
      Dr Lee to Pat: Ana (spoken English to signed ASL), then Dee (signed ASL to tactile ASL)
        to relieve Dee: no qualified chain

With `--suggest`, it says how to change the team, and then gives the report for the new one. Here
the agency has proposed Bo, whom Pat has declined:

    $ sed 's/"Ana", "Dee"/"Bo", "Ana"/' examples/clinic.json | tmp/main --suggest
    Suggested team:
      release Bo
      keep Ana
      book Dee

    The team passes.

    Chains:
      Pat to Dr Lee: Ana (signed ASL to spoken English)
      Dr Lee to Pat: Ana (spoken English to signed ASL), then Dee (signed ASL to tactile ASL)

The command exits with 0 if the team passes, and with 1 if it doesn't. With `--suggest`, 1 means
that no team from the roster would pass. It exits with 2 for bad input, and with 3 if the report
couldn't be written, as on a full disk or a closed pipe.

## A booking

A language is `signed`, `spoken` or `tactile`, and then its name, as in `"tactile ASL"`.

| Field | Meaning |
|-|-|
| `rules.subjects` | For each subject, the credentials that every interpreter in a chain has to hold |
| `rules.max_relay` | The most interpreters in one chain, so 1 allows no relays |
| `rules.solo_minutes` | For each modality, the longest appointment that needs no rest partner |
| `subject`, `minutes` | What the appointment is about, and how long it lasts |
| `participants` | Each has a `name`, lists of languages in `expresses` and `understands`, and any `declines` and `requests` |
| `required_pairs` | Such as `[["Pat", "Dr Lee"]]`. Leave it out to require every pair |
| `interpreters` | The roster, in order of preference. Each has a `name`, one-way `directions`, and any `credentials`. List declined and requested ones too |
| `team` | The names of the interpreters who are proposed |
| `take_turns` | `true` if people will wait while an interpreter repeats things. Left out, it's `false` |

An unknown field, person or subject is refused, so that a typing slip can't cancel a decline or a
request.

Two participants, or two interpreters, can't have the same name. An interpreter who has a
participant's name is taken to be that participant, even if it's typed as `DEE` for `Dee`.

## How a team is judged

- **Who may work.** An interpreter may work if they aren't a participant, are declined by nobody,
  and hold the subject's credentials. Other members are listed under `Set aside`, with the reasons.
- **Chains.** A qualified chain leads from a language that the speaker expresses to one that the
  listener understands, in at most `max_relay` links. Each link is a different team member, who
  may work and lists that exact direction. People who share a language need no links.
- **Rest.** A direction needs a rest partner if the appointment is longer than the limit for either
  of its languages. An interpreter is overloaded if taking them off all such directions would cut
  a required pair's last chain. They may do lighter work meanwhile. Interpreters rest one at a
  time, so one colleague may relieve several.
- **Plans.** People speak one at a time. A speaker's plan is a qualified chain to each of their
  required listeners, in which no interpreter has two different directions. Chains may share a
  link, but a link into a tactile language reaches one person: a listener, or the next interpreter.
  A speaker has no such limit, and may be counted on for several languages or people's hands.
- **The verdict.** A team passes if each speaker has a plan, and still has one while any one
  interpreter rests.
- **Too much at once** has `while Doc speaks` if Doc has a chain to every required listener but no
  plan. It has `while Doc speaks and Ana rests` if Doc has a plan but none that rests Ana, unless
  Ana is already listed as overloaded.
- **What's shown.** Each pair gets a shortest chain, and a shortest relief for each interpreter in
  it who needs one. If a speaker's chains don't form a plan and there is one, that's shown instead,
  and any of the chains may differ. The same goes for the reliefs of one interpreter. Plans leave
  out pairs that aren't required.
- **Changing places.** If Ana's reliefs can't be worked beside the speaker's other chains, each
  chain that has to change gets a line `while Ana rests:`, with the new one. Her reliefs, those
  lines and the unchanged chains form one plan that rests her. A team that fails gets these lines
  too, for each rest that has a plan.
- **Taking turns.** With `take_turns`, there are no plans, and each pair is judged by itself. The
  team passes if every required pair has a chain both ways, and nobody is overloaded.
- **One more person** needs something from each line of that section, and mustn't be a participant
  or be declined. If no one person would do, the report describes two when people take turns, or
  when one chain would serve each speaker. One chain does if at most one required listener needs an
  interpreter, or if all who do understand just the same languages, none of them tactile. Otherwise
  the report says `One more person would not be enough.`

## How a team is suggested

- **Requests.** Anyone who's named in a participant's `requests` is kept or booked first, even if
  the team would pass without them. Their line says who asked, as in `book Dee (requested by Pat,
  Mum)`. A request chooses who comes, and not who works which chain.
- **Requests not met.** A requested person who may not work is left off, and gets a line for each
  reason, as in `Bo (requested by Pat) is declined by Doc`. They're in the roster's order. The
  section follows the suggested team, or comes first if no team would pass.
- **Book.** Anyone on the roster may be booked who may work and isn't on the team. The fewest who
  make the whole proposed team pass, with the requested people, are added to it. A tie goes to the
  choice whose first person is earliest in the roster, then whose second is, and so on.
- **Release.** Then each proposed member who isn't requested, and whom the team can do without,
  goes, from last to first.
- **Stand-ins.** Under each booked person who isn't requested, `or else` names the first three
  others, at most, who could take just that place. Only one swap at a time is promised.
- **If no choice passes,** the report is for the proposed members and everyone who may be booked.

[NOTES.md](NOTES.md) has the smaller rules.

## Using the library

`judge` in team_fit.stet takes a `Booking` and returns a `Report`, or fails with a `Mistake`. It
does no input or output. In your own project, run `stet add THIS_FOLDER agency/team_fit`, with this
folder's path for THIS_FOLDER. Then put this in src/main.stet:

```stet
import io
import json
import agency/team_fit { Booking }

fn main() {
  booking = json.decode_strict<Booking>(io.read_stdin())
  report = team_fit.judge(Booking { ..booking, minutes: 90 })
  Console.print("passes: {report.passes()}, overloaded: {report.overloaded().join(" and ")}")
}
```

`stet run < THIS_FOLDER/examples/clinic.json` then prints `passes: false, overloaded: Ana and Dee`.

A report also has `unsupported()`, `too_much`, `newcomer`, `set_aside` and `routes`. Where one more
person would not be enough, `newcomer.is_possible()` is false, and its only need has no directions.
Each route has its `chain`, its `rests`, and the `changes` that it makes while others rest.

`suggest` takes the same `Booking`, and returns a `Suggestion` with a `lineup` and a `report`. The
lineup is none if no team would pass. Otherwise it has `team()`, `kept`, `released()` and `booked`,
where each person has a `name` and `stand_ins`. Its `requests` has an entry for each requested
person on that team, with the `interpreter` and who they were `requested_by`. To look up one person,
call `lineup.requested_by(name)`. With or without a lineup, the suggestion's `unmet_requests` has
the `request` and the `reasons` for each requested person who may not work. Like a report's
`set_aside`, those have `is_participant`, `declined_by` and `missing_credentials`.

## What's proved, and what's tested

The verdict, the chains, the description of one more person and the suggested team are proved right
for every booking, in the ways listed below. Reading the JSON, the printed words, most choices among
equally good answers, and speed are only tested. `stet prove --thorough` checks the proofs, and
`stet test --thorough --scripts` runs the tests.

The claims are on `judge` in src/fit.stet and `suggest` in src/suggestions.stet. Their terms are
defined in src/promises.stet, src/soundness.stet, src/advice.stet and src/teams.stet, and by the
spec functions beside the code. src/proofs/ has the longer lemmas.

**Proved, for every booking:**

- A booking is refused exactly when it has one of these mistakes, and the one that's named is real:
  an unknown subject or person, as in a misspelled decline or request, a repeated name, fewer than
  two participants, an empty list of required pairs, or someone paired with themselves.
- Any other booking gets an answer from `judge` and from `suggest`. Both end, and don't panic unless
  memory or the stack runs out.
- Requests never change whether a given team passes. That they change nothing else in its report is
  only tested.

**Proved, for every report from `judge`:**

- The team passes exactly when each speaker has a plan, and still has one while any one interpreter
  rests. If people take turns, it passes exactly when every required pair has a qualified chain in
  both directions, and still has one while any one interpreter rests. So a team that would work is
  never failed, and a team that passes always has those chains.
- The lists of unsupported pairs, overloaded interpreters and what's too much at once leave nothing
  out, and have nothing that's untrue. The team passes exactly when all three are empty.
- Unless people take turns, a speaker's chains to their required listeners form a plan if there is
  one. An interpreter's reliefs there, the changes of place for their rest and the unchanged chains
  form one plan that rests them, if there is one. So following a passing report for the required
  pairs never gives an interpreter two directions or two people's hands, even during a rest.
- A team that passes is shown a chain for each required route, and a relief for each rest on it.
- A change of place is only shown where the usual chain couldn't be worked beside the rest of that
  plan. There are none for a rest that has no plan, for a pair that isn't required, or when people
  take turns.
- There's exactly one route from each participant to each other one. It has no chain only if no
  qualified one exists.
- Every chain in the report, including each relief and change, is qualified. Nobody is given a
  direction that they didn't list, so skill in one signed language never stands in for another.
- No chain in the report has a participant, or an interpreter whom any participant has declined.
- Each interpreter in a route's chain who needs a rest partner is shown a relief, unless no
  qualified one exists. It keeps them off all work that needs a rest partner.
- Just those members who may not work are set aside, with all the reasons.
- A team that fails is told what one more person would need, if any one person would do. Adding
  someone new makes it pass exactly when they fit that description and may work. If the
  report says that one more person would not be enough, or describes two, no one person would do.
- Where two are described, any two who fit and may work are enough, though others may also
  do. If no one person would do, two are described just when people take turns or one chain would
  serve each speaker.

**Proved, for every suggestion:**

- A suggested team passes, also with any one stand-in swapped in. Neither it nor its stand-ins have
  anyone who is a participant, is declined or lacks a credential, and no stand-in is on it or was
  proposed.
- It has every requested person who may work, and none of them has a stand-in. `requests` lists
  just those people, each with just the participants who asked.
- `unmet_requests` lists just the requested people who may not work, each with just those who asked
  and just the true reasons. So each requested person is on a suggested team or there, never both.
- If any team of proposed members and people who may be booked would pass, one is suggested, and no
  such team has fewer new people whom nobody requested.
- Each member whom it keeps is requested, or else the suggested team wouldn't pass without them.
- The report that comes with it passes exactly when a team is suggested. That it's `judge`'s report
  for that very team, so that the rules above hold for it, is only tested.

**Proved, for every language that's read:** two different texts, such as `signed ASL` and
`tactile ASL`, are never read as the same language. Which texts are accepted is only tested.

**Checked at run time.** As a booking is read or built, it's checked that names are well formed,
that numbers are in range, that each participant has languages, and that a direction joins two
different ones.

**Only tested.** The other proofs begin at a `Booking` and end at a `Report` or a `Suggestion`. So
only tests check the following.

- The JSON is read correctly, the wording is right, and so are the four exit codes.
- The right spellings count as a repeated name, or as a participant's. The proofs take any others
  for two people, so a decline doesn't follow someone who's also listed under another spelling.
- A route shows a shortest chain and shortest reliefs wherever no plan has to replace them.
- A report's three lists and its changes of place are in order with no repeats, each credential is
  given once, and the description of one more person leaves out needs that others imply.
- A suggestion books the right one of equally small choices, and releases the right one of two spare
  members. It names stand-ins whenever there are any, and they're the first three. Everyone is in
  order, and those who asked are named once each.
- A lineup's `team()`, `released()` and `requested_by(name)` give the right names.

Besides examples, the tests compare the library and the command with a model, on drawn bookings with
varied required pairs and solo limits. It tries every chain for up to six participants, and every
choice from rosters of up to nine, with and without requests and participants on the roster.

Before a change of place is shown, a search tries to avoid it by moving the other displaced
listeners elsewhere. That's only tested too. It could miss a way if the plan has chains that aren't
shortest ones, though no drawn booking has shown that.

## Where it gets slow

No limit on time or memory is proved. These sizes usually take a few seconds at most:

- A conference has 200 people, 25 languages and 47 interpreters.
- A meeting has 30 people, 6 languages, 12 interpreters and relays of three.
- A gathering has 50 DeafBlind people and 51 interpreters.
- `--suggest` books eight people for five participants, from a roster of 200 in 100 languages.

The searches are exact, so the following kinds of booking can take from ten seconds to minutes, and
some take exponential time.

- **Many languages all fail.** It's slow to describe one more person for 25 languages or more, and
  slower still if interpreters have several languages or participants are bilingual.
- **The team is just too small for many tactile listeners.** It's worst with several tactile
  languages to relay through, when a dozen listeners and two dozen interpreters can be slow.
- **`max_relay` is above 3.** Finding a chain is slow if many separate relays each need someone
  twice in the middle. So is finding a plan, if many languages can be reached from one another and
  the team only just fails.
- **`--suggest` has to rely on relays among people with many languages,** since there are then many
  ways to form them.
- **`--suggest` has to book dozens at once,** as for the gathering above with nobody proposed.
- **No team from the roster would pass.** The report is then for the whole roster, which can be slow
  with relays longer than three, above all if chains can go in circles through tactile languages.
