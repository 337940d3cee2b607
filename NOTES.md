# Notes

## Open questions
None.

## Rules that must always hold
1. A change is issued on all of its sheets at once, including added ones, or on none, and no sheet goes out while it carries part of another change.
2. Nothing is issued until every markup in it has been handed in by a drafter, and then accepted by a checker.
3. Nobody checks their own drafting.
4. Each sheet's revision number rises by exactly one per issue, however many markups that issue contains, and at no other time. A sheet is only issued for a change that's on it.
5. Two drafters never hold the same sheet.
6. An issue list names just the changes that went out in it, and never changes once it's made. Nor do the titles, names and instructions behind it.
7. Only a project's own people can see or change it, and each changes only what their roles allow.
8. Leaving or being removed from one project changes nothing in another. Someone who has left is never sent that project's stored replies.
9. A begun change is withdrawn only after every markup of it that was ever claimed has been handed in again since the back-out began, and accepted by someone who never drafted it. Until then, none of those sheets is issued.
10. No change that's being backed out is ever issued.
11. With `JOIN_KEY` set, nobody gets an account without it.
12. Any change left open on a sheet that's issued is deferred as the issue is made, and none of its markups has ever been claimed.
13. A running cut-off never gains a change or a sheet, and nothing outside it holds up its groups.
14. Adding a sheet to a change leaves every other markup, and the work done on it, as it was.
15. A verdict only counts for the round that it names, and no markup has the same round for two hand-ins.
16. The limit on drafters never keeps a waiting markup from a drafter who has claimed it before.
17. A sheet that any change has ever named stays in the register, and only an issue changes its revision.

## Other rules
- Whoever has claimed a markup counts as one of its drafters for good, even if they released the sheet, since they may have drawn part of it.
- An account's name can't be an email address. Accounts can't be renamed or deleted, since drawings record who worked on them.
- Whoever knows a password can change it, so a thief who does that first keeps the account, and a manager has to remove it from each project. After five wrong old passwords, further tries wait or get 429. A new password may be the same as the old, and still ends the earlier tokens.
- A manager adds any account to a project by its name, without an invitation. Anyone may leave, but a project always keeps at least one manager, so its only person can't leave it.
- Someone who has left a project gets `already_done` if they repeat a write to it, or the one that created it. A repeat of their own leaving still gets 204. If they're brought back, repeats get their first replies again.
- A change can only name sheets that are in the register, each once. Titles and instructions can't be edited. A submission or an addition that's refused doesn't count as naming its sheets.
- A claim covers the markups that were waiting when it was made, apart from any that the limit on drafters leaves out. Its holder adds later ones by claiming the sheet again, and gets the limit's 409 if it leaves out all of those.
- `GET /queue` is the same for everyone, so at the limit on drafters it may list sheets and count markups that its reader can't take.
- A claim doesn't expire. A manager can release it, and it's released when its holder stops being one of the project's drafters.
- While the server's memory is full, people can still leave or change their password, and a manager can still remove someone or take roles away. If that person holds thousands of markups, some of their sheets may have to be released first. Someone who has used 1,000 idempotency keys in a day may have to leave the key out.
- A checker may return an accepted markup at any time before it's issued. Only the latest return's reason is kept.
- A markup that was saved before there were rounds is at round 0, however often it had been returned. So rule 15 doesn't count the hand-ins that had been undone by then.
- A checker may judge a change that they submitted or added to, or a markup on a sheet where they drafted other markups.
- Nothing is issued by itself. A manager names one or more sheets, and their whole groups go out as one issue, or none of them does.
- Any engineer or manager of a project may withdraw any of its changes, and that's a back-out once any of its markups has been claimed, even if it was released.
- A change gains a sheet only when an engineer adds one, and loses sheets only as a back-out begins. Apart from that moment, only a return or a release undoes work.
- Rules 12 and 13 outrank an addition, which a cut-off refuses only where it would break one of them. README.md has the cases.
- An addition that has several faults gets the first of 404, `not_open`, `backing_out`, `unknown_sheet`, `repeated_sheet`, a cut-off's refusal and a limit.
- Withdrawing a change that's being backed out gets `backing_out`, even while one of its markups is being drafted. Once that's complete, it gets `not_open`.
- A change that nobody has begun holds up its group, like any other, unless it's deferred.
- A request for a cut-off that has several faults gets the first of `cut_off_running`, `nothing_to_issue` and `not_open`. It may name a sheet or a change twice, and one of its lists may be empty.
- A cut-off goes on if the manager who made it leaves, and any manager may lift it. Nothing is shown of one that has ended.
- A cut-off's work has no allowance of its own, so the project's limit on drafters applies to its claims as to any others.
- A project's limits on people and markups count over its whole life. That includes people who have left, closed changes, and markups that left a change when it was backed out.
- "Nearly finished" means the least work left, so the group with the fewest markups not yet accepted comes first, among a cut-off's groups and then among the rest. A tie goes to the one with fewer that need a drafter, and then to the one with the oldest change. Within a group, sheets go by number. The order is only advice, so a drafter may claim any free sheet, as they'll need to if small groups keep passing a large one.
- If every checker has drafted a markup, it waits until a manager adds another checker. People are told apart by their accounts, so a manager mustn't give one person two.
