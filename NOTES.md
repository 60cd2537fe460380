# Notes

## Open questions
None.

## Rules that must always hold
1. A team passes only if every required pair has a qualified chain in both directions.
2. Skill in one signed language never implies skill in another. Nobody is asked to work a direction that they didn't list.
3. Only those who may work are in a chain, even one between two other people. Someone may not work if they're a participant, if any participant has declined them, or if they lack one of the subject's credentials.
4. No relay is longer than the agency allows.
5. A team never passes if it keeps someone working past the agency's limit with nobody to take over.
6. A team that would work is never turned down.
7. If the report says that one more person is enough, booking such a person makes the team pass, unless they're a participant or one has declined them.
8. Unless people take turns, a team passes only if no interpreter has to do two things at once, and following its report for the required pairs never asks that, even during a rest. That means working two directions, or signing into two people's hands, for one speaker.
9. A suggested team always passes, also with any one stand-in swapped in. Everyone on it, and every stand-in, may work.
10. If some choice from the roster would pass, a team is suggested. Beyond the requested people, booking fewer wouldn't do.
11. When a team is suggested, each requested person who may work is on it, with no stand-ins. Any other is listed as not met, with just the true reasons. Nobody is both.
12. Requests never change whether a given team passes, or its report.

## Other rules
- Names are matched exactly as they're spelled. A misspelled language or credential is a different one, so it gives no chain. That includes an accent that was typed as a separate character.
- People are told apart by name alone. Two names are one person's if they differ only in case, in invisible characters, or in how a letter, space, dash or apostrophe was typed.
- `Zoe` and `Zoë` are two people, and so are names with look-alike letters from different alphabets. If one interpreter is listed under both, a decline of one doesn't cover the other.
- A name can't be blank or wholly invisible, have spaces at either end, or hold a control character.
- `take_turns` has to be `true` or `false`, so `null` is refused too.
- A decline, a request and being a participant all count even if that participant is in no required pair.
- A participant may both decline and request someone. That isn't bad input, and the decline wins.
- A credential covers all of an interpreter's directions. If one doesn't, leave the directions that it doesn't cover out of the booking.
- Which of two equally short chains is shown can depend on the order of the booking's lists, and on repeats in them.
- The reliefs are chosen first, and the changes of place are fitted around them. So other reliefs might have moved fewer people. If either of two chains could give way, only one does.
- A description of two more people is of two who could each do the whole job. A pair who relay to each other, or who split the work, may also do, but isn't described.
- People are booked before anyone is released, so a suggested team may not be the smallest that would pass.
