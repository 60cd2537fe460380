# Reviews

## 2027-01-08, after requests were added

### What was tried
- 20,000 drawn bookings against a separate model that tries every chain and every team: the verdict,
  each line of `--suggest` with requests, declines and stand-ins, and the report that follows it.
  2,000 went through another project that imports the library. No answer was wrong.
- 60,000 more with many rests, 15,000 of them with changes of place. What was shown always formed a
  plan, no change could have been avoided, and shortest chains and reliefs were kept where they fit.
- Repeated JSON keys, nulls, huge numbers, a byte order mark, cut and doubled files, names that look
  alike, the program piped into itself, and a full disk. Each was handled or refused as documented.
- The times of about 31,000 drawn bookings, with up to 30 participants and rosters of up to 200.

### Bug: `--suggest` takes minutes when the roster has languages that nobody at the appointment uses
**Input.** Five participants use English, ASL, Spanish, LSM and tactile ASL, for three hours, with
relays of two. The roster has two people between English and each of the other four. Before them it
has two for each of N other spoken languages. Save this as gen.py, and run
`python3 gen.py 36 | tmp/main --suggest`:

```python
import json, sys
E, need = "spoken English", ["signed ASL", "spoken Spanish", "signed LSM", "tactile ASL"]
ls = [f"spoken L{i}" for i in range(int(sys.argv[1]))] + need
print(json.dumps({
  "rules": {"subjects": {"general": []}, "max_relay": 2,
            "solo_minutes": {"signed": 60, "spoken": 120, "tactile": 30}},
  "subject": "general", "minutes": 180, "team": [],
  "participants": [{"name": f"P{i}", "expresses": [l], "understands": [l]}
                   for i, l in enumerate([E] + need)],
  "interpreters": [{"name": f"{l} {n}", "directions": [{"from": E, "to": l}, {"from": l, "to": E}]}
                   for l in ls for n in (1, 2)]}))
```

**Right answer.** Book those last eight, in seconds. Nobody else on the roster can be in any chain,
and an agency's roster will ordinarily have many languages that one appointment doesn't need.

**What it did.** Wherever it finished, the answer was right.

| N | Roster | Time |
|-|-|-|
| 0 | 8 | 0.002 seconds |
| 16 | 40 | 6 seconds |
| 26 | 60 | 103 seconds |
| 36 | 80 | stopped after 9 minutes, with no output |

A like roster of 200 in 50 languages took two minutes to book six for four participants, or 13
seconds with the needed languages first in each 50. README.md warns that many sets of directions are
slow, and no ticket gave a time for more than a dozen. It's counted as a bug since this is ordinary
use, and the only slowness that the owner has accepted is for relays longer than three.

### For the owner to decide
README.md or NOTES.md names each of these, and each was seen.
1. **A request that can't be met gets no remark.** In examples/clinic.json, let Pat request Bo in
   place of declining Bo. `--suggest` exits with 0 and never mentions Bo, who lacks a credential. If
   Bo was proposed, it says just `release Bo`. The agency may think that Pat's request was met. The
   ticket says that every requested person is booked, and NOTES.md has the open question.
2. **A participant may be asked to do several things at once.** Six people who use only one tactile
   language pass with no interpreters, though each would sign into five people's hands. Someone who
   speaks English and Spanish is "understood directly" by a listener of each, without `take_turns`.
3. **A look-alike letter gets past a decline.** If the roster has `Ana`, and `Аna` with a Cyrillic
   first letter, then declining the first lets a team of the second pass. So do `Zoe` and `Zoë`. It
   only hurts if one person has been listed twice.
4. **Relays through tactile languages can be slow without `--suggest`.** Of 500 drawn meetings with
   three tactile languages and relays of three, one took 43 seconds, with 13 tactile participants
   and 24 interpreters. The next slowest took three.

## 2027-01-08, a second review of the same code

### What was tried
- 120,000 small drawn bookings. The printed description of one more person, or of two, was checked
  by adding 340,000 applicants and judging each with a separate model. No answer was wrong.
- The same bookings through builds from before each of the last three tickets. Wherever a ticket
  says that answers stay as they were, they did, to the byte.
- The same again with every direction, language, credential, decline and required pair listed twice.
  The verdict, the lists and the advice stayed the same. One report in 100 differed otherwise, and
  in those that I read it had picked another chain of the same length.
- A search of 7,000 bookings for slow ones at the sizes that the tickets give. The slowest took five
  seconds. Also a lecture for 1,000 (4 seconds), and releasing from a team of 1,000 (3 seconds).
- Names in several scripts, names that look like report lines, a name in both lists, malformed
  pairs, odd arguments, links, a slow pipe and UTF-16. Only the name in both lists went wrong.

### Bug 1: a participant who's on the roster is counted on to interpret
**Input.** Dee, the agency's Deaf interpreter in examples/clinic.json, comes as Pat's relative:

    sed '/"participants"/a {"name": "Dee", "expresses": ["signed ASL"], "understands": ["signed ASL"]},' \
      examples/clinic.json | tmp/main

**Right answer.** The team doesn't pass, or the booking is refused. NOTES.md says that "participants
never relay for each other", and that people are "told apart by name alone". So there's one Dee, and
nobody else who may work can reach Pat. An agency that lists its whole roster will meet this whenever
one of its interpreters is a client. If two people called Dee were meant, they can't be told apart.

**What it did.** It exits with 0, and gives no warning:

    The team passes.
    ...
      Dr Lee to Dee: Ana (spoken English to signed ASL)
      Dr Lee to Pat: Ana (spoken English to signed ASL), then Dee (signed ASL to tactile ASL)

With an empty team, `--suggest` says `book Dee`, even if a later person on the roster could do the
job. If Pat is renamed Dee in the original file, it passes with the patient signing into their own
hands.

### Bug 2: a gathering of 50 DeafBlind people takes minutes, with no relays and a team that passes
**Input.** A host speaks English, and N people sign ASL and understand tactile ASL, for three hours.
There's an interpreter for each of them and one spare, all with the same three directions. Save this
as gen.py, and run `python3 gen.py 50 | tmp/main`:

```python
import json, sys
E, A, T, n = "spoken English", "signed ASL", "tactile ASL", int(sys.argv[1])
team = [f"I{i}" for i in range(n + 1)]
ways = [{"from": E, "to": T}, {"from": A, "to": T}, {"from": A, "to": E}]
print(json.dumps({
  "rules": {"subjects": {"general": []}, "max_relay": 1,
            "solo_minutes": {"signed": 60, "spoken": 120, "tactile": 30}},
  "subject": "general", "minutes": 180, "team": team,
  "participants": [{"name": "Host", "expresses": [E], "understands": [E]}]
    + [{"name": f"P{i}", "expresses": [A], "understands": [T]} for i in range(n)],
  "interpreters": [{"name": name, "directions": ways} for name in team]}))
```

**Right answer.** The team passes, in seconds: each listener has one interpreter, and the spare
relieves each in turn. That's how such a meeting is ordinarily staffed. README.md gives a few seconds
for 200 people and 47 interpreters, and its warnings are about relays and teams that fail. This is
larger than the ticket's 30 people and 12 interpreters, but has only three languages.

**What it did.** The verdict was right each time.

| N | 20 | 30 | 40 | 50 | 60 |
|-|-|-|-|-|-|
| Seconds | 0.3 | 3 | 23 | 123 | 415 |

For 50, it takes half a second if the meeting is too short to need rests, and two seconds if only
the host's pairs are required.

### For the owner to decide
The four points of the first review still stand, since the code hasn't changed. There's one more:

5. **Bilingual participants make a failing conference slower than README.md says.** It gives about
   15 seconds when 25 languages all fail. With 200 people, 24 interpreters and no rest partners, that
   took 6 seconds here. It took 45 when 100 of the people had two languages, and 80 when 175 did.
