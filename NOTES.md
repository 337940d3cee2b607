# Notes

## Open questions
None.

## Rules that must always hold
1. A change is issued on all of its sheets at once, including added ones, or on none. No sheet goes out while it carries part of another change: any that's left open on it is deferred as the issue is made, and none of its markups has ever been claimed.
2. Nothing is issued until every markup in it has been handed in by a drafter, and then accepted by a checker.
3. Nobody checks their own drafting. Whoever has claimed a markup is one of its drafters for good, even if they released the sheet, since they may have drawn part of it.
4. Each sheet's revision number rises by exactly one per issue, however many markups that issue contains, and changes at no other time. A sheet is only issued for a change that's on it.
5. An issue list names just the changes that went out in it, and never changes once it's made. Nor do the titles, names and instructions behind it.
6. A sheet that any change has ever named stays in the register.
7. Two drafters never hold the same sheet.
8. The limit on takeovers never keeps a waiting markup from a drafter who has claimed it before.
9. A verdict only counts for the round that it names, and no markup has the same round for two hand-ins.
10. Adding a sheet to a change leaves every other markup, and the work done on it, as it was.
11. A begun change is withdrawn only after every markup of it that was ever claimed has been handed in again since the back-out began, and accepted by someone who never drafted it. Until then, none of those sheets is issued, and the change itself never is.
12. A running cut-off never gains a change or a sheet, and nothing outside it holds up its groups.
13. Only a project's own people can see or change it, and each changes only what their roles allow.
14. Leaving or being removed from one project changes nothing in another. Someone who has left is never sent that project's stored replies.
15. With `JOIN_KEY` set, nobody gets an account without it.

## Other rules
These are the ones that neither SPEC.md nor README.md gives.

### Changes
- Titles and instructions can't be edited. A submission names only sheets that are in the register, each once.
- A submission or an addition that's refused doesn't count as naming its sheets.
- An addition that has several faults gets the first of 404, `not_open`, `backing_out`, `unknown_sheet`, `repeated_sheet`, a cut-off's refusal and a limit.
- Any engineer or manager of a project may withdraw any of its changes. One that's being backed out gets `backing_out`, even while one of its markups is being drafted, and `not_open` once that's complete.

### The queue and drafting
- "Nearly finished" means the least work left, so the group with the fewest markups not yet accepted comes first, among a cut-off's groups and then among the rest. A tie goes to the one with fewer that need a drafter, and then to the one with the oldest change. The order is only advice, so a drafter may claim any free sheet, as they'll need to if small groups keep passing a large one.
- A claim covers the markups that were waiting when it was made, apart from any that the limit on takeovers leaves out. Its holder adds later ones by claiming the sheet again, and gets the limit's 409 if it leaves out all of those.
- A claim doesn't expire.
- `GET /queue` is the same for everyone, so at the limit on takeovers it may list sheets and count markups that its reader can't take.

### Checking and issuing
- A checker may judge a change that they submitted or added to, or a markup on a sheet where they drafted other markups. If every checker has drafted a markup, it waits until a manager adds another checker.
- A markup that was saved before there were rounds is at round 0, however often it had been returned. So rule 9 doesn't count the hand-ins that had been undone by then.
- Nothing is issued by itself. The groups that a manager asks for go out as one issue, or none of them does. A project's issues are numbered in order, from 1.

### Cut-offs
- A request for a cut-off that has several faults gets the first of `cut_off_running`, `nothing_to_issue` and `not_open`. It may name a sheet or a change twice, and one of its lists may be empty.
- A deferred change keeps its age, counts toward the limits, and can be withdrawn at once. Issuing a sheet that has only deferred changes gets `nothing_to_issue`.
- A cut-off's changes can be returned, withdrawn and backed out. A back-out stays in it until that's complete, but stops closing the sheets that it drops.
- A cut-off goes on if the manager who made it leaves, and any manager may lift it. Nothing is shown of one that has ended.

### People and accounts
- An account's name can't be an email address. Accounts can't be renamed or deleted, since drawings record who worked on them.
- Whoever knows a password can change it, so a thief who does that first keeps the account, and a manager has to remove it from each project. After five wrong old passwords, further tries wait or get 429. A new password may be the same as the old, and still ends the earlier tokens.
- A manager adds any account to a project by its name, without an invitation. A project always keeps at least one manager, so its only person can't leave it.
- Someone who has left a project gets `already_done` if they repeat the write that created it, as for any other. A repeat of their own leaving still gets 204. If they're brought back, repeats get their first replies again.

### Limits
- The limits on people and markups over a project's life count people who have left, closed changes, and markups that a back-out dropped.
- While the server's memory is full, people can still leave or change their password, and a manager can still remove someone or take roles away. If that person holds thousands of markups, some of their sheets may have to be released first. Someone who has used 1,000 idempotency keys in a day may have to leave the key out.
