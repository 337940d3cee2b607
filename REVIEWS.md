# Reviews

## 2027-01-08, of 1d23ff5

**No bug found.** All of this was tried on the built server.

- 35,000 random writes in 90 projects, compared after each with a separately written model. They mixed additions, cut-offs, back-outs, returns, issues and leaving, with repeats and 73 restarts or kills.
- An addition racing an issue 200 times, one idempotency key sent eight times at once, and 450 retried submissions across four kills. Nothing was lost, doubled or issued in part.
- Strangers, another project's ids and page cursors, odd names, sheet numbers and JSON, and odd values of `JOIN_KEY`.
- 10,000 open markups in three shapes, from submission to issue. The slowest request that was timed took 0.8 s. Also the limits of 200,000 markups and 100,000 drafters, and half-full and full memory.
- Data from the first release and the previous one, which read the same. A data file that's cut short, damaged or missing stops the server from starting, as does a second server on the same data. A linked folder works.
- README.md's examples, as written.

### For the owner to decide

Each of these is as README.md or NOTES.md says, but could hurt a user. The worst is first.

1. **A cut-off's change can go out without a sheet that's known to be missing.** Door is accepted on A and cut off. Eve's adding B gets 409 `in_cut_off`, and only she learns of it. The group still shows as ready, and the manager issues A. After that, adding B gets `not_open`. Should the manager be warned, or the addition be allowed?
2. **Lifting a cut-off to add that sheet can let other work in.** Door is cut off, and Tile is deferred on the same sheet. If a drafter claims from the queue between the lift and the new cut-off, Tile has been begun, so the new one has to take it in.
3. **A sheet that's added by mistake can't be taken off.** Any engineer can add one to any change, even a ready one. It then has to be drafted, checked and issued at a new revision, or else the whole change backed out and drawn again.
4. **One account can fill the memory for every office.** That's anyone if `JOIN_KEY` isn't set, and any member if it is. With 200 MB, about 550 large submissions did it, and other projects then got 507 for a new sheet, an addition or a first claim. No route deletes a change. Removing a drafter who held 10,000 markups on 100 sheets also got 507, until 74 of the sheets had been released.
5. **One person with two accounts can check their own drafting.** Ann, a manager and a drafter, joined again as ann2, made that a checker, and accepted her own markup.
6. **A project can be used up for good.** Withdrawn changes count toward its 200,000 markups. One engineer reached that in five seconds by submitting and withdrawing, and the next submission got 409.
7. **The limit on drafters can stall a cut-off.** With 100,000 reached on other sheets, and the cut-off's only drafter removed, another drafter's `POST /queue/claim` got 409. It doesn't pass on to the next sheet, which could be claimed by its number. It took 201 drafters on one sheet to get there.
8. **A stranger with an account can add anyone to a project,** under any name, such as that of their real one. They can leave, and nothing of theirs is shown.
9. **Sheets "by number" are in the order of their text,** so A-10 comes before A-2.
