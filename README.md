# Interpreting Team Fit

A Stet library, with a small command, that decides whether a proposed team of interpreters lets
everyone at an appointment understand everyone else. It traces a chain of interpretation between
each pair of participants, and reports unsupported pairs, overloaded interpreters, moments when
there's too much to do at once, and what one more person would need. It can also suggest whom to
book from the agency's roster, and whom to release.

## Running it

    stet build
    tmp/main examples/clinic.json

That team passes. Make the appointment longer, and it doesn't:

    $ sed 's/"minutes": 30/"minutes": 45/' examples/clinic.json | tmp/main
    The team does not pass.

    Overloaded interpreters:
      Dee needs a rest partner

    One more person would need:
      the credential certified
      the credential medical
      spoken English to tactile ASL, or signed ASL to tactile ASL

    Chains:
      Pat to Dr Lee: Ana (signed ASL to spoken English)
      Dr Lee to Pat: Ana (spoken English to signed ASL), then Dee (signed ASL to tactile ASL)
        to relieve Dee: no qualified chain

It exits with 0 if the team passes, 1 if it doesn't, 2 for bad input, and 3 if the report couldn't
be written, as on a full disk or a closed pipe.

With `--suggest`, it says how to change the team, and then gives the report for that one:

    $ sed 's/"Ana", "Dee"/"Bo", "Ana"/' examples/clinic.json | tmp/main --suggest
    Suggested team:
      release Bo
      keep Ana
      book Dee

    The team passes.
    ...

It then exits with 0, or with 1 if no team from the roster would pass.

## A booking

[examples/clinic.json](examples/clinic.json) is a whole one. A language is `signed`, `spoken` or
`tactile`, and then its name, as in `"tactile ASL"`.

| Field | Meaning |
|-|-|
| `rules.subjects` | For each subject, the credentials that every interpreter in a chain has to hold |
| `rules.max_relay` | The most interpreters in one chain, so 1 allows no relays |
| `rules.solo_minutes` | For each modality, the longest appointment that needs no rest partner |
| `subject`, `minutes` | What the appointment is about, and how long it lasts |
| `participants` | Each has a `name`, lists of languages in `expresses` and `understands`, and any `declines` and `requests` |
| `required_pairs` | Such as `[["Pat", "Dr Lee"]]`. Leave it out to require every pair |
| `interpreters` | The roster, in order of preference. Each has a `name`, one-way `directions`, and any `credentials`. List declined and requested ones too |
| `team` | The names of the interpreters who are proposed |
| `take_turns` | `true` if people will wait while an interpreter repeats things. Left out, it's `false` |

An unknown field, person or subject is refused, so that a typing slip can't cancel a decline or a
request.

Two participants, or two interpreters, can't have the same name. An interpreter who has a participant's name
is taken to be that participant, even if it's typed as `DEE` for `Dee`.

## How a team is judged

- **Who may work.** An interpreter may work if they aren't a participant, are declined by nobody,
  and hold the subject's credentials. Other members are listed under `Set aside`, with the reasons.
- **Chains.** A qualified chain leads from a language that the speaker expresses to one that the
  listener understands, in at most `max_relay` links. Each link is a different team member, who
  may work and lists that exact direction. People who share a language need no links.
- **Rest.** A direction needs a rest partner if the appointment is longer than the limit for either
  of its languages. An interpreter is overloaded if taking them off all such directions would cut
  a required pair's last chain. They may do lighter work meanwhile. Interpreters rest one at a
  time, so one colleague may relieve several.
- **Plans.** People speak one at a time. A speaker's plan is a qualified chain to each of their
  required listeners, in which no interpreter has two different directions. Chains may share a
  link, but a link into a tactile language reaches one person: a listener, or the next interpreter.
  A speaker has no such limit, and may be counted on for several languages or people's hands.
- **The verdict.** A team passes if each speaker has a plan, and still has one while any one
  interpreter rests.
- **Too much at once** has `while Doc speaks` if Doc has a chain to every required listener but no
  plan. It has `while Doc speaks and Ana rests` if Doc has a plan but none that rests Ana, unless
  Ana is already listed as overloaded.
- **What's shown.** Each pair gets a shortest chain, and a shortest relief for each interpreter in
  it who needs one. If a speaker's chains don't form a plan and there is one, that's shown instead,
  and any of the chains may differ. The same goes for the reliefs of one interpreter. Plans leave
  out pairs that aren't required.
- **Changing places.** If Ana's reliefs can't be worked beside the speaker's other chains, each
  chain that has to change gets a line `while Ana rests:`, with the new one. Her reliefs, those
  lines and the unchanged chains form one plan that rests her. A team that fails gets these lines
  too, for each rest that has a plan.
- **Taking turns.** With `take_turns`, there are no plans, and each pair is judged by itself. The
  team passes if every required pair has a chain both ways, and nobody is overloaded.
- **One more person** needs something from each line of that section, and mustn't be a participant
  or be declined. If no one person would do, the report describes two when people take turns, or
  when one chain would serve each speaker. One chain does if at most one required listener needs an
  interpreter, or if all who do understand just the same languages, none of them tactile. Otherwise
  the report says `One more person would not be enough.`

## How a team is suggested

- **Requests.** Anyone who's named in a participant's `requests` is kept or booked first, even if
  the team would pass without them. Their line says who asked, as in `book Dee (requested by Pat,
  Mum)`. A request chooses who comes, and not who works which chain.
- **Requests not met.** A requested person who may not work is left off, and gets a line for each
  reason, as in `Bo (requested by Pat) is declined by Doc`. They're in the roster's order. The
  section follows the suggested team, or comes first if no team would pass.
- **Book.** Anyone on the roster may be booked who may work and isn't on the team. The fewest who
  make the whole proposed team pass, with the requested people, are added to it. A tie goes to the
  choice whose first person is earliest in the roster, then whose second is, and so on.
- **Release.** Then each proposed member who isn't requested, and whom the team can do without,
  goes, from last to first.
- **Stand-ins.** Under each booked person who isn't requested, `or else` names the first three
  others, at most, who could take just that place. Only one swap at a time is promised.
- **If no choice passes,** the report is for the proposed members and everyone who may be booked.

[NOTES.md](NOTES.md) has the smaller rules.

## Using the library

`judge` in team_fit.stet takes a `Booking` and returns a `Report`, or fails with a `Mistake`. It
does no input or output. In your own project, run `stet add THIS_FOLDER agency/team_fit`, and then:

```stet
import io
import json
import agency/team_fit { Booking }

fn main() {
  booking = json.decode_strict<Booking>(io.read_stdin())
  report = team_fit.judge(Booking { ..booking, minutes: 90 })
  Console.print("passes: {report.passes()}, overloaded: {report.overloaded()}")
}
```

A report also has `unsupported()`, `too_much`, `newcomer`, `set_aside` and `routes`. Where one more
person would not be enough, `newcomer.is_possible()` is false, and its only need has no directions.
Each route has its `chain`, its `rests`, and the `changes` that it makes while others rest.

`suggest` takes the same `Booking`, and returns a `Suggestion` with a `lineup` and a `report`. The
lineup is none if no team would pass. Otherwise it has `team()`, `kept`, `released()` and `booked`,
where each person has a `name` and `stand_ins`. Its `requests` has an entry for each requested
person on that team, with the `interpreter` and who they were `requested_by`. To look up one person,
call `lineup.requested_by(name)`. With or without a lineup, the suggestion's `unmet_requests` has the
`request` and the `reasons` for each requested person who may not work. Like a report's `set_aside`,
those have `is_participant`, `declined_by` and `missing_credentials`.

## What's proved, and what's tested

The claims are on `judge` in src/fit.stet and `suggest` in src/suggestions.stet. Their terms are
defined in src/promises.stet, src/soundness.stet, src/advice.stet and src/teams.stet, and by the
spec functions beside the code. src/proofs/ has the longer lemmas.

**Proved, for every booking:**

- A booking is refused exactly when it has one of these mistakes, and the one that's named is real:
  an unknown subject or person, as in a misspelled decline or request, a repeated name, fewer than
  two participants, an empty list of required pairs, or someone paired with themselves.
- Any other booking gets an answer from `judge` and from `suggest`. Both end, and don't panic unless
  memory or the stack runs out.
- Requests never change whether a given team passes. That they change nothing else in its report is
  only tested.

**Proved, for every report from `judge`:**

- The team passes exactly when each speaker has a plan, and still has one while any one interpreter
  rests. If people take turns, it passes exactly when every required pair has a qualified chain in
  both directions, and still has one while any one interpreter rests. So a team that would work is
  never failed, and a team that passes always has those chains.
- The lists of unsupported pairs, overloaded interpreters and what's too much at once leave nothing
  out, and have nothing that's untrue. The team passes exactly when all three are empty.
- Unless people take turns, a speaker's chains to their required listeners form a plan if there is
  one. An interpreter's reliefs there, the changes of place for their rest and the unchanged chains
  form one plan that rests them, if there is one. So following a passing report for the required
  pairs never gives an interpreter two directions or two people's hands, even during a rest. There's
  no such limit on a speaker, who may be counted on for several languages or people's hands at once.
- A change of place is only shown where the usual chain couldn't be worked beside the rest of that
  plan. There are none for a rest that has no plan, for a pair that isn't required, or when people
  take turns.
- There's exactly one route from each participant to each other one. It has no chain only if no
  qualified one exists.
- Every chain in the report, including each relief and change, is qualified. Nobody is given a
  direction that they didn't list, so skill in one signed language never stands in for another.
- No chain in the report has a participant, or an interpreter whom any participant has declined.
- Each interpreter in a route's chain who needs a rest partner is shown a relief, unless no
  qualified one exists. It keeps them off all work that needs a rest partner.
- Just those members who may not work are set aside, with all the reasons.
- A team that fails is told what one more person would need, if any one person would do. Adding
  someone new makes it pass exactly when they fit that description and may work. If the
  report says that one more person would not be enough, or describes two, no one person would do.
- Where two are described, any two who fit and may work are enough, though others may also
  do. If no one person would do, two are described just when people take turns or one chain would
  serve each speaker.

**Proved, for every suggestion:**

- A suggested team passes, also with any one stand-in swapped in. Neither it nor its stand-ins have
  anyone who is a participant, is declined or lacks a credential, and no stand-in is on it or was
  proposed.
- It has every requested person who may work, and none of them has a stand-in. `requests` lists
  just those people, each with just the participants who asked.
- `unmet_requests` lists just the requested people who may not work, each with just those who asked
  and just the true reasons. So each requested person is on a suggested team or there, never both.
- If any team of proposed members and people who may be booked would pass, one is suggested, and no
  such team has fewer new people whom nobody requested.
- Each member whom it keeps is requested, or else the suggested team wouldn't pass without them.
- The report that comes with it passes exactly when a team is suggested. That it's `judge`'s report
  for that very team, so that the rules above hold for it, is only tested.

**Proved, for every language that's read:** two different texts, such as `signed ASL` and
`tactile ASL`, are never read as the same language. Which texts are accepted is only tested.

**Checked at run time,** as a booking is read or built: that names are well formed, that numbers are
in range, that each participant has languages, and that a direction joins two different ones.

**Only tested.** The other proofs begin at a `Booking` and end at a `Report` or a `Suggestion`.
They leave out:

- Reading the JSON, the wording, and the four exit codes.
- Which spellings count as a repeated name, or as a participant's. The proofs take names that don't
  for two people, so a decline doesn't follow someone who's also listed under another spelling.
- In a report, that a route shows a shortest chain and shortest reliefs wherever no plan has to
  replace them, that the three lists and the changes of place are in order with no repeats, that
  each credential is given once, and that the description of one more person leaves out needs that
  others imply.
- In a suggestion, which of equally small choices is booked, and which of two spare members is
  released. Also that stand-ins are named whenever there are any, that they're the first three, that
  everyone is in order, and that those who asked are named once each.
- That a lineup's `team()`, `released()` and `requested_by(name)` give the right names.

Besides examples, the tests compare the library and the command with a model, on drawn bookings with
varied required pairs and solo limits. It tries every chain for up to six participants, and every
choice from rosters of up to nine, with and without requests and participants on the roster.

Before a change of place is shown, a search tries to avoid it by moving the other displaced
listeners elsewhere. That's only tested too. It could miss a way if the plan has chains that aren't
shortest ones, though no drawn booking has shown that.

## Where it gets slow

No limit on time or memory is proved. A conference of 200 people, 25 languages and 47 interpreters
takes a few seconds. With 30 people, 6 languages, 12 interpreters and relays of three, most bookings
take a tenth of a second, and the slowest that we could find take about three. A gathering of 50
DeafBlind people with 51 interpreters passes in about a second, and takes ten to fail with 50.

- **Many languages that all fail** make it slow to describe one more person: about 15 seconds for
  25 languages, and 70 for 35. That's doubled or so if interpreters each have several languages.
  Bilingual participants add more: a failing conference of 200 in 25 languages took 53 seconds when
  half were bilingual.
- **Relays through tactile languages** are the hard part of finding a plan, since each serves one
  person. The search is exact, so it can take exponential time on a larger team that's just too
  small for many tactile listeners, with several tactile languages to relay through.
- **Long relays.** If `max_relay` is above 3, finding a chain can take exponential time on a team
  with many separate relays that each need someone twice in the middle. So can finding a plan, if
  many languages can be reached from one another and the team only just fails.

To find whom to book, `--suggest` tries each mix of the roster's different sets of directions. It
ignores the directions that the appointment couldn't use, and skips any mix that has too few people
at either end of a route. With five participants, relays of up to three and a roster of 200 in 100
languages, booking eight usually takes under a tenth of a second, and rarely two seconds.

- **Relays among people with many languages.** The search is exact, so it can take exponential time
  if the team has to rely on relays, and the roster's other languages give many ways to form them.
  When two of the five could only be reached through ASL, and those who could help had up to three
  more languages each, about one drawn roster in 100 took over ten seconds.
- **Booking dozens at once** is slow too. For the gathering above, adding the last interpreter takes
  four seconds, but booking all 51 takes much longer.

**If no team would pass,** the time goes on the report for the whole roster. With a dozen sets and
relays of three at most, that's usually under a second, and the slowest that we found took four.
With longer relays, about one drawn booking in 150 took over ten seconds. Where chains can go round
in circles through tactile languages, the time can grow exponentially with `max_relay`: one booking
took 2 seconds with a limit of 4, and over 30 with a limit of 10.
