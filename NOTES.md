# Notes

## Open questions
- **Should a change that nobody has begun hold up a finished group?** Today it does, since every open change links its sheets. So a steady flow of changes to one sheet can keep putting its issue off. Letting untouched changes wait for the next issue would cure that, but a sheet would then go out with a known correction missing.
- **What should happen to a change that's dropped once drafting has begun?** Today it can't be withdrawn, because part of it may already be on the drawings. The engineer submits a change that undoes it, and the two go out together if they share a sheet.
- **Should anyone who can reach the server be able to join?** Today they can, and the limits are on each project, so one account can fill the server's memory, after which nobody can add work. A stranger can also add anyone to a project, which only a manager can leave. Accounts and places by invitation would cure those.
- **Should people who have left, and closed changes, count toward a project's limits?** Today they do, since their rows are kept. So a project that has ever had 1,000 people or 200,000 markups can never have another, and an engineer can use up the markups by submitting and withdrawing. Counting only current ones would leave a project's storage unbounded.
- **Is "nearly finished" the least work left, or the greatest share done?** Today it's the least left, so an untouched change on one sheet comes before a group with four of its six markups accepted. Going by share would favor large groups that are under way, and keep quick ones waiting.

## Rules that must always hold
1. A change is issued on all of its sheets at once, or on none, and no sheet goes out while it carries part of another change.
2. Nothing is issued until every markup in it has been handed in by a drafter, and then accepted by a checker.
3. Nobody checks their own drafting.
4. Each sheet's revision number rises by exactly one per issue, however many markups that issue contains, and at no other time. A sheet is only issued for a change that's on it.
5. Two drafters never hold the same sheet.
6. An issue list names just the changes that went out in it, and never changes once it's made. Nor do the titles, names and instructions behind it.
7. Only a project's own people can see or change it, and each changes only what their roles allow.
8. Leaving or being removed from one project changes nothing in another. Someone who has left is never sent that project's stored replies.

## Other rules
- Whoever has claimed a markup counts as one of its drafters for good, even if they released the sheet, since they may have drawn part of it.
- An account's name can't be an email address. Accounts can't be renamed or deleted, since drawings record who worked on them.
- A manager adds any account to a project by its name, without an invitation. A project always keeps at least one manager.
- Someone who has left a project gets `already_done` if they repeat a write to it, or the one that created it. A repeat of their own leaving still gets 204. If they're brought back, repeats get their first replies again.
- A change can only name sheets that are in the register, each once. Titles and instructions can't be edited, and sheets can't be removed.
- A claim covers the markups that were waiting when it was made. Its holder adds later ones by claiming the sheet again.
- A claim doesn't expire. A manager can release it, and it's released when its holder stops being one of the project's drafters.
- While the server's memory is full, a manager can still remove someone or take roles away. If that person holds thousands of markups, some of their sheets may have to be released first. A manager who has used 1,000 idempotency keys in a day may have to leave the key out.
- A checker may return an accepted markup at any time before it's issued. Only the latest return's reason is kept.
- A checker may judge a change that they submitted, or a markup on a sheet where they drafted other markups.
- Nothing is issued by itself. A manager names one or more sheets, and their whole groups go out as one issue, or none of them does.
- Any engineer or manager of a project may withdraw any of its changes, until one of that change's markups is first claimed.
- The group with the fewest markups not yet accepted comes first. A tie goes to the one with fewer that need a drafter, and then to the one with the oldest change. Within a group, sheets go by number. The order is only advice, so a drafter may claim any free sheet, as they'll need to if small groups keep passing a large one.
- If every checker has drafted a markup, it waits until a manager adds another checker. People are told apart by their accounts, so a manager mustn't give one person two.
