# Notes

## Open questions
- **Can one interpreter work into several languages at once?** Here they can, as if taking turns, since each pair is judged by itself. So one person passes as both the ASL and the BSL interpreter for the same speaker. The alternative is to call them overloaded.
- **Does each tactile listener need an interpreter of their own?** Here one interpreter may sign to any number of them. The alternative is a limit in the agency's rules.
- **May a declined interpreter still be on the team?** The spec only keeps them out of chains. So they're set aside and named in the report, and the team passes if the others can do without them.
- **Does each interpreter need a rest partner of their own?** Here interpreters rest one at a time, so one colleague may relieve several, and may do so on top of their own work.
- **Does a credential cover all of an interpreter's languages?** Here it does. If one doesn't, leave the directions that it doesn't cover out of the booking.

## Rules that must always hold
1. A team passes only if every required pair has a qualified chain in both directions.
2. Skill in one signed language never implies skill in another. Nobody is asked to work a direction that they didn't list.
3. An interpreter whom a participant has declined appears in no accepted chain, even one between two other people.
4. Nobody interprets a subject without its credentials, and no relay is longer than the agency allows.
5. A team never passes if it keeps someone working past the agency's limit with nobody to take over.
6. A team that would work is never turned down.
7. If the report says that one more person is enough, booking such a person makes the team pass, unless a participant has declined them.

## Other rules
- Names are matched exactly as they're spelled. A misspelled language or credential is a different one, so it gives no chain. That includes an accent that was typed as a separate character.
- Two participants, or two interpreters, can't have names that differ only in case, in invisible characters, or in how a letter, space, dash or apostrophe was typed. Letters of different alphabets still differ, even if they look alike.
- A name can't be blank or wholly invisible, have spaces at either end, or hold a control character.
- A booking needs two participants, who each express and understand at least one language. An empty `required_pairs` is refused, since any team would pass.
- A decline counts even if the participant is in no required pair.
- Participants never relay for each other.
- A pair that isn't required overloads nobody.
- When it takes two more people, the description is of two who could each do the whole job. A pair who relay to each other, or who split the work, may also do, but isn't described.
