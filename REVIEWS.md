# Reviews

## 2027-01-08, after requests were added

### What was tried
- 20,000 drawn bookings against a separate model that tries every chain and every team: the verdict,
  each line of `--suggest` with requests, declines and stand-ins, and the report that follows it.
  2,000 went through another project that imports the library. No answer was wrong.
- 60,000 more with many rests, 15,000 of them with changes of place. What was shown always formed a
  plan, no change could have been avoided, and shortest chains and reliefs were kept where they fit.
- Repeated JSON keys, nulls, huge numbers, a byte order mark, cut and doubled files, names that look
  alike, the program piped into itself, and a full disk. Each was handled or refused as documented.
- The times of about 31,000 drawn bookings, with up to 30 participants and rosters of up to 200.

### Bug: `--suggest` takes minutes when the roster has languages that nobody at the appointment uses
**Input.** Five participants use English, ASL, Spanish, LSM and tactile ASL, for three hours, with
relays of two. The roster has two people between English and each of the other four. Before them it
has two for each of N other spoken languages. Save this as gen.py, and run
`python3 gen.py 36 | tmp/main --suggest`:

```python
import json, sys
E, need = "spoken English", ["signed ASL", "spoken Spanish", "signed LSM", "tactile ASL"]
ls = [f"spoken L{i}" for i in range(int(sys.argv[1]))] + need
print(json.dumps({
  "rules": {"subjects": {"general": []}, "max_relay": 2,
            "solo_minutes": {"signed": 60, "spoken": 120, "tactile": 30}},
  "subject": "general", "minutes": 180, "team": [],
  "participants": [{"name": f"P{i}", "expresses": [l], "understands": [l]}
                   for i, l in enumerate([E] + need)],
  "interpreters": [{"name": f"{l} {n}", "directions": [{"from": E, "to": l}, {"from": l, "to": E}]}
                   for l in ls for n in (1, 2)]}))
```

**Right answer.** Book those last eight, in seconds. Nobody else on the roster can be in any chain,
and an agency's roster will ordinarily have many languages that one appointment doesn't need.

**What it did.** Wherever it finished, the answer was right.

| N | Roster | Time |
|-|-|-|
| 0 | 8 | 0.002 seconds |
| 16 | 40 | 6 seconds |
| 26 | 60 | 103 seconds |
| 36 | 80 | stopped after 9 minutes, with no output |

A like roster of 200 in 50 languages took two minutes to book six for four participants, or 13
seconds with the needed languages first in each 50. README.md warns that many sets of directions are
slow, and no ticket gave a time for more than a dozen. It's counted as a bug since this is ordinary
use, and the only slowness that the owner has accepted is for relays longer than three.

### For the owner to decide
README.md or NOTES.md names each of these, and each was seen.
1. **A request that can't be met gets no remark.** In examples/clinic.json, let Pat request Bo in
   place of declining Bo. `--suggest` exits with 0 and never mentions Bo, who lacks a credential. If
   Bo was proposed, it says just `release Bo`. The agency may think that Pat's request was met. The
   ticket says that every requested person is booked, and NOTES.md has the open question.
2. **A participant may be asked to do several things at once.** Six people who use only one tactile
   language pass with no interpreters, though each would sign into five people's hands. Someone who
   speaks English and Spanish is "understood directly" by a listener of each, without `take_turns`.
3. **A look-alike letter gets past a decline.** If the roster has `Ana`, and `Аna` with a Cyrillic
   first letter, then declining the first lets a team of the second pass. So do `Zoe` and `Zoë`. It
   only hurts if one person has been listed twice.
4. **Relays through tactile languages can be slow without `--suggest`.** Of 500 drawn meetings with
   three tactile languages and relays of three, one took 43 seconds, with 13 tactile participants
   and 24 interpreters. The next slowest took three.
