# Notes

## Open questions
None.

## Rules that must always hold
1. A team passes only if every required pair has a qualified chain in both directions.
2. Skill in one signed language never implies skill in another. Nobody is asked to work a direction that they didn't list.
3. An interpreter whom a participant has declined appears in no accepted chain, even one between two other people.
4. Nobody interprets a subject without its credentials, and no relay is longer than the agency allows.
5. A team never passes if it keeps someone working past the agency's limit with nobody to take over.
6. A team that would work is never turned down.
7. If the report says that one more person is enough, booking such a person makes the team pass, unless they're a participant or one has declined them.
8. Unless people take turns, a team never passes if an interpreter would have to do two things at once, even to cover a colleague's rest. That means working two directions, or signing into two people's hands, for one speaker.
9. Unless people take turns, following a passing report for the required pairs never gives anyone two things at once, even during a rest.
10. A suggested team always passes, also with any one stand-in swapped in, and neither it nor its stand-ins have anyone who is a participant, is declined or lacks a credential, even if they're requested.
11. If some choice from the roster would pass, a team is suggested. Beyond the requested people, booking fewer wouldn't do.
12. A suggested team has every requested person whom rule 10 allows, and they get no stand-ins.
13. Requests never change whether a given team passes, or its report.
14. No participant is ever in a chain, even one who's on the team and in no required pair.
15. When a team is suggested, each requested person is either on it or listed as not met with just the true reasons, and never both.

## Other rules
- Names are matched exactly as they're spelled. A misspelled language or credential is a different one, so it gives no chain. That includes an accent that was typed as a separate character.
- Two participants, or two interpreters, can't have names that differ only in case, in invisible characters, or in how a letter, space, dash or apostrophe was typed. Letters of different alphabets still differ, even if they look alike.
- An interpreter whose name differs from a participant's only in those ways is that participant.
- A name can't be blank or wholly invisible, have spaces at either end, or hold a control character.
- A booking needs two participants, who each express and understand at least one language. An empty `required_pairs` is refused, since any team would pass.
- `take_turns` has to be `true` or `false`, so `null` is refused too.
- A decline or a request counts even if the participant is in no required pair.
- A decline outweighs any request, even the same participant's. Having both isn't bad input.
- A pair that isn't required overloads nobody.
- A declined member is set aside and named, and the team passes if the others can do without them.
- Interpreters rest one at a time, so one colleague may relieve several, where the plans allow.
- A credential covers all of an interpreter's directions. If one doesn't, leave the directions that it doesn't cover out of the booking.
- People have no ids, so they're told apart by name alone.
- Only a link into a tactile language is limited to one person. A speaker who expresses one may be followed by any number of listeners and interpreters.
- Each speaker has a plan of their own, and so does each rest. A relief is shown under the chains that tire the one who rests, and `while Ana rests` under the other chains that then have to change.
- The reliefs are chosen first, and the changes of place are fitted around them. So other reliefs might have moved fewer people. If either of two chains could give way, only one does.
- A team that fails is shown the changes of place too, for each rest that has a plan.
- A speaker keeps their shortest chains if all of those together form a plan, and otherwise any of them may change. The same goes for one interpreter's reliefs under one speaker.
- When it takes two more people, the description is of two who could each do the whole job. A pair who relay to each other, or who split the work, may also do, but isn't described.
- If no one person would do, two are described only when people take turns, or when one chain would serve each speaker: the required listeners who need a link are at most one person, or all understand just the same languages, none tactile.
- People are booked before anyone is released. So beyond the requested people a suggestion books as few as it can, but may not be the smallest team that would pass.
- A member who's released is never a stand-in, since they were on the proposed team.
