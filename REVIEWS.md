# Reviews

## 2027-01-08, of 1d23ff5

**No bug found.** All of this was tried on the built server.

- 35,000 random writes in 90 projects, compared after each with a separately written model. They mixed additions, cut-offs, back-outs, returns, issues and leaving, with repeats and 73 restarts or kills.
- An addition racing an issue 200 times, one idempotency key sent eight times at once, and 450 retried submissions across four kills. Nothing was lost, doubled or issued in part.
- Strangers, another project's ids and page cursors, odd names, sheet numbers and JSON, and odd values of `JOIN_KEY`.
- 10,000 open markups in three shapes, from submission to issue. The slowest request that was timed took 0.8 s. Also the limits of 200,000 markups and 100,000 drafters, and half-full and full memory.
- Data from the first release and the previous one, which read the same. A data file that's cut short, damaged or missing stops the server from starting, as does a second server on the same data. A linked folder works.
- README.md's examples, as written.

### For the owner to decide

Each of these is as README.md or NOTES.md says, but could hurt a user. The worst is first.

1. **A cut-off's change can go out without a sheet that's known to be missing.** Door is accepted on A and cut off. Eve's adding B gets 409 `in_cut_off`, and only she learns of it. The group still shows as ready, and the manager issues A. After that, adding B gets `not_open`. Should the manager be warned, or the addition be allowed?
2. **Lifting a cut-off to add that sheet can let other work in.** Door is cut off, and Tile is deferred on the same sheet. If a drafter claims from the queue between the lift and the new cut-off, Tile has been begun, so the new one has to take it in.
3. **A sheet that's added by mistake can't be taken off.** Any engineer can add one to any change, even a ready one. It then has to be drafted, checked and issued at a new revision, or else the whole change backed out and drawn again.
4. **One account can fill the memory for every office.** That's anyone if `JOIN_KEY` isn't set, and any member if it is. With 200 MB, about 550 large submissions did it, and other projects then got 507 for a new sheet, an addition or a first claim. No route deletes a change. Removing a drafter who held 10,000 markups on 100 sheets also got 507, until 74 of the sheets had been released.
5. **One person with two accounts can check their own drafting.** Ann, a manager and a drafter, joined again as ann2, made that a checker, and accepted her own markup.
6. **A project can be used up for good.** Withdrawn changes count toward its 200,000 markups. One engineer reached that in five seconds by submitting and withdrawing, and the next submission got 409.
7. **The limit on drafters can stall a cut-off.** With 100,000 reached on other sheets, and the cut-off's only drafter removed, another drafter's `POST /queue/claim` got 409. It doesn't pass on to the next sheet, which could be claimed by its number. It took 201 drafters on one sheet to get there.
8. **A stranger with an account can add anyone to a project,** under any name, such as that of their real one. They can leave, and nothing of theirs is shown.
9. **Sheets "by number" are in the order of their text,** so A-10 comes before A-2.

## 2027-01-08, a second review, of 4ccdf1a

**One bug found,** which takes the largest backlog to reach. The code is that of 1d23ff5, so this review looked where the first didn't.

### Bug: the limit on drafters can stop a project for good

**Input,** on the built server. A project has the drafters d1 to d12, and the sheets S1 to S19 and X. Nobody leaves it.

1. Submit 250 changes, each on all 20 sheets. d1 claims X and hands it in.
2. Submit 250 more of the same. d2 claims X and hands it in. A checker returns all 500 markups on X.
3. d1 to d11 each claim and release S1 to S19, and d12 does so for S1 to S10. Every request so far succeeds, and the project is now at its 100,000 drafters.
4. d1 claims and hands in S1 to S19, and the checker accepts those 9,500 markups. Only X is left.

**The right answer** is that there's still some way to finish these changes or to drop them. README.md says that such a claim gets 409 "until some are issued or backed out", so one of those has to be possible.

**What it did.** Neither is possible.
- The queue offers X, but claiming it gets 409, "changed hands too many times", for d1, d2, the other ten and a new drafter.
- Issuing gets 409 `not_ready`. A cut-off of one change takes in all 500, and the claims still get 409.
- Withdrawing all 500 starts their back-outs, which need X too. With the other 19 sheets drafted and accepted again, and after a restart, every claim of X still gets 409, and no change is withdrawn.
- A new change on an unrelated sheet gets 409, "too many open markups". So the project can never issue anything again.

This goes further than item 7 above, where other work could still go on.

### Also tried, with nothing wrong

- 1,000 people, with one leaving and coming back at the limit, and 201 drafters with long names on one sheet.
- 10,000 markups with submissions near 2 MB and the longest reasons, in emoji, Chinese and control characters. They read the same, and in the same order, after a kill.
- Paging through 1,100 issues, the order of 10,000 tied groups, and 1,000 claims from the queue by 200 connections, which each got a different sheet.
- The heaviest claims and releases, 20 at once beside 12 busy readers. None failed. They took about 0.3 s alone, and waited up to 9 s together.
- A data file that couldn't grow during 400 submissions with keys. After a restart and retries, each was there once.
- Restarting with full memory, and then logging in, checking, issuing and leaving. Repeats of a new project while memory filled.
- Misspelled and doubled fields, odd queries, and idempotency keys on joining, logging in and logging out.
- In simulated scenes: a full disk during an issue, a power failure, a clock set back, and keys and sessions expiring.

### For the owner to decide

These are new, and the worst is first.

1. **An accept applies to whatever is there now, and not to what the checker saw.** Cy lists Door's markup to check it. Ann withdraws Door, and dee hands in its back-out. Cy's accept, meant for the door as drawn, then completes the back-out, and her return gets 409 `not_open`. The same goes for a markup that another checker has had redrawn. Should an accept say which hand-in it's for?
2. **A sheet's holder is shown markups that aren't in their claim.** Dee holds B, and a later change appears on it as `pending`. If she draws it without claiming again, it's still withdrawn at once, with no back-out, so B could go out showing it.
3. **A password can't be changed or reset, and an account can't be shut off.** If a project's only manager forgets theirs, nobody can issue or add a manager once their session ends. If it's stolen, the thief can always log in.
4. **A mistake in the register is permanent.** A sheet that was registered at revision 30 in place of 3, or with the wrong title, can't be corrected or removed, even before it has a change. Its number can't be used again.
5. **An idempotency key lasts a day, which README.md doesn't say.** A submission that was repeated after 23 hours got its first reply, and after 25 it made a second change. Nor does it say that a session ends after 30 days, or when its account has 20 that were used more recently.
6. **A stranger can put someone in a project that they can't simply leave,** which item 8 above missed. Zed makes dee a manager of his project, and then leaves it. Her leaving gets 409 until she hands it to some other account.

## The owner's answer to both reviews

The second review's bug, and its items 1, 3, 4 and 5, were dealt with by the ticket "Five faults, from an accept of unseen work to a retry that doubles a change". Its fix of the bug also has the queue pass on, as item 7 of the first review asked. Every other point is settled as it works today.
