# Drawing Markup Queue

An HTTP service that bundles engineers' changes by sheet, and works out which sheets must be issued together so that no change appears half made.

An engineer submits a *change*, with a *markup* for each sheet that it affects, and can add a missed sheet while it's open. A drafter claims a sheet with its waiting markups and hands it in, and a checker accepts or returns each markup. Changes that share a sheet, directly or through others, form a *group*. The queue offers the nearly finished groups first. Once every markup in a group is accepted, a manager can *issue* it, which raises each of its sheets' revisions by one. If new changes keep joining a group so that it never finishes, a manager can *cut it off*.

## Running it

    stet build
    tmp/main

It listens on http://127.0.0.1:8080 and keeps its data in data/. `HOST`, `PORT` and `DATA` change those, and `HOSTS` lists any domain names that it's called by. All of the data is also held in memory, and writes that add to it get 507 once that's three quarters full. `STET_MEMORY`, as in `STET_MEMORY=2G`, sets how much there is.

**Set `JOIN_KEY` on any server that others can reach.** Without it, anyone can make an account and fill the server's memory. With it, `POST /join` needs that value in a `join-key` header, and otherwise gets 403 `bad_join_key`. Logging in needs no key. The server won't start if it has fewer than 16 characters. Guesses aren't limited, so use a random one, such as from `openssl rand -hex 16`.

This takes one change from submission to issue. Ann does everything but the checking.

```sh
call() { curl -s -X "$2" "127.0.0.1:8080$3" -H "Authorization: Bearer $1" ${4:+--json "$4"}; echo; }
field() { python3 -c "import json, sys; print(json.load(sys.stdin)['$1'])"; }

ann=$(curl -s 127.0.0.1:8080/join --json '{"name":"ann","password":"a long password"}' | field token)
cy=$(curl -s 127.0.0.1:8080/join --json '{"name":"cy","password":"another long one"}' | field token)
p=/projects/$(call $ann POST /projects '{"name":"Clinic"}' | field id)
call $ann PUT $p/people/ann '{"roles":["manager","engineer","drafter"]}'
call $ann PUT $p/people/cy '{"roles":["checker"]}'
call $ann POST $p/sheets '{"number":"A-101","title":"Floor plan","revision":2}'
call $ann POST $p/sheets '{"number":"E-201","title":"Lighting"}'

door=$(call $ann POST $p/changes '{"title":"Move door 12","markups":[
  {"sheet":"A-101","instruction":"Move door 12 east by 600"},
  {"sheet":"E-201","instruction":"Move the switch with it"}]}' | field id)

for _ in 1 2; do
  sheet=$(call $ann POST $p/queue/claim | field number)
  call $ann POST $p/sheets/$sheet/hand-in
  call $cy POST "$p/changes/$door/markups/$sheet/accept?round=0"
done

call $ann POST $p/issues '{"sheets":["A-101"]}'   # A-101 goes out at revision 3, and E-201 at 1.
```

## The API

`POST /join` and `POST /login` take `{name, password}` and return a bearer `token`, which `POST /logout` ends. A session also ends 30 days after it began, however much it's used. An account can have 20, and a login past that ends the one that was least recently used.

`POST /password`, when signed in, takes `{old_password, new_password}` and returns a new `token`. The account's old password and all of its earlier tokens stop working. A wrong old password gets 403 `bad_password`, and the new one is checked as in joining. It needs no join key. **A forgotten password can't be reset, so give each project a second manager.**

`POST /projects` takes `{name}` and makes you its manager, and `GET /projects` lists yours. The rest are under `/projects/ID`. One person may have several roles.

| Route | Who | What it does |
|-|-|-|
| `GET /people` | everyone | Lists the project's people |
| `PUT /people/NAME` `{roles}` | manager | Gives an account any of `manager`, `engineer`, `drafter` and `checker` |
| `DELETE /people/NAME` | manager, or NAME | Removes them from the project, and releases their sheets |
| `POST /sheets` `{number, title, revision?}` | manager, engineer | Registers a sheet, at revision 0 by default |
| `GET /sheets`, `GET /sheets/NUMBER` | everyone | The register, or one sheet with its open markups that aren't deferred |
| `DELETE /sheets/NUMBER` | manager, engineer | Removes a sheet that no change has ever named |
| `POST /changes` `{title, markups: [{sheet, instruction}]}` | engineer | Submits a change |
| `GET /changes?status=`, `GET /changes/ID` | everyone | Changes that are `open` (the default), `issued` or `withdrawn`, or one change |
| `POST /changes/ID/markups` `{sheet, instruction}` | engineer | Adds a missed sheet to an open change, and returns the whole change |
| `POST /changes/ID/withdraw` | manager, engineer | Withdraws a change, or starts to back it out if it has been begun |
| `GET /groups` | everyone | The groups and their progress: a cut-off's first, and then the nearest to finished |
| `GET /queue` | everyone | The sheets that are free to claim, in that order |
| `POST /queue/claim`, `POST /sheets/NUMBER/claim` | drafter | Claims the first of those that you can, or the one named |
| `POST /sheets/NUMBER/hand-in` | its holder | Sends the claimed markups for checking |
| `POST /sheets/NUMBER/release` | its holder, manager | Puts them back in the queue |
| `GET /checks` | checker | The markups that you may accept, in the groups' order |
| `POST /changes/ID/markups/NUMBER/accept?round=` | checker | Accepts a markup |
| `POST /changes/ID/markups/NUMBER/return?round=` `{reason}` | checker | Sends it back to be drafted again |
| `POST /issues` `{sheets}` | manager | Issues those sheets' whole groups, and returns the issue list |
| `GET /issues`, `GET /issues/N` | everyone | Issue lists, newest first, or one of them |
| `POST /cut-off` `{sheets?, changes?}` | manager | Starts a cut-off, and returns it |
| `GET /cut-off` | everyone | The running cut-off, and what's left to do in it |
| `DELETE /cut-off` | manager | Lifts it |

- A markup's `stage` is `pending`, `drafting`, `drafted`, `returned` or `accepted`.
- A markup's `round` starts at 0, and rises by one when it's returned or its back-out begins. An accept or a return names the round that the checker saw, which is 0 if it's left out. If that's not the markup's round, and nothing else is wrong, it gets 409 `wrong_round`, and the checker should look again. Anything but a whole number from 0 up gets 400.
- Lists of projects, sheets, changes and issues take `limit` (up to 200), and `from`, which is the previous page's `next`. The queue and the checks take only `limit`.
- A refusal looks like `{"error":"sheet_held","message":"…"}`. Someone outside a project gets 404, and someone without the role gets 403.
- To retry a write safely, send an `idempotency-key` header. A repeat within a day gets the first reply, or 409 `already_done` if that can't be sent again, as when it was over 1 MB, the server's memory was half full, or you have since left that project. **A key is only kept for a day.** After that a repeat is a new write, so look for the first one before you retry, or a submission could make a second change.
- A sheet's number has up to 32 capitals, digits, dots, hyphens and underscores. A title has up to 200 characters, an instruction or a reason 2,000, and a change 500 markups. A submission has to fit in 2 MB.
- To correct a sheet, remove it and register it again. Once a change has named it, that gets 409 `sheet_in_use`, even after a withdrawal or a back-out.
- A member can create 100 projects. Each can have 10,000 sheets in its register. Over its whole life, it can have 1,000 people and 200,000 markups, of which 10,000 may be open at once, and 500 on one sheet.
- A *takeover* is a claim of a markup by someone new to it, after its first drafter. A project's open markups can have 100,000 between them. A claim that would pass that takes just the waiting markups that its drafter has claimed before, or nobody has, and gets 409 if there are none. `POST /queue/claim` passes over such sheets, and gets that 409 only if the queue has no others. So at the limit, a markup waits for one of its earlier drafters, whom a manager may have to bring back.

### Adding a missed sheet

Any of a project's engineers can add a sheet to any of its open changes, and gets 201.

- The markup comes last in the change, `pending`, and is drafted and checked like any other. If someone holds its sheet, it waits for the next claim. Wherever it's shown it has `added_by`, which other markups leave out.
- The change keeps its id, title, submitter and age, and all of its work. Groups that it now links become one, which isn't ready until the new markup is accepted.
- A sheet that isn't in the register gets 400 `unknown_sheet`, and one that's already in the change gets 400 `repeated_sheet`. A change that's issued or withdrawn gets 409 `not_open`, and one that's being backed out gets 409 `backing_out`. Passing a limit on markups gets 409 too.

While a cut-off is running (see below), it also matters whether the sheet is closed.

| The change is | A closed sheet | Any other sheet |
|-|-|-|
| In the cut-off | is added | gets 409 `in_cut_off` |
| Outside it, and begun | gets 409 `sheet_closed` | is added |
| Outside it, and not begun | is added, and the change is deferred | is added |

To get past either refusal, a manager lifts the cut-off, and cuts off again once the sheet has been added.

### Backing out a change

A change that nobody has begun is withdrawn at once. If any of its markups has ever been claimed, part of it may be on the drawings, so withdrawing starts a *back-out*.

- Each markup that was ever claimed goes back to `pending` at its next round, with its instruction, drafters and last return. It now means "make sure that this sheet shows none of this", and is drafted and checked like any other. The other markups leave the change at once.
- Every change and markup that's shown has `back_out`, which is true from then on.
- The change stays `open` and holds up its group until the last of those is accepted, which makes it `withdrawn`. It's never in an issue list, and raises no revision.
- Withdrawing gets 409 `sheet_held` while one of its markups is `drafting`, and 409 `backing_out` once the back-out has begun. There's no way back.

### Cutting off

Every new change joins its sheets' group, so a busy group may never finish. Cut off when `GET /groups` shows a lot of accepted work waiting on a few markups that keep being added to, or when some changes have to go out next. Name a *change* to send out as little else as possible, or a *sheet* to send out its whole group as it stands.

This goes on from the example above.

```sh
submit() { call $ann POST $p/changes "{\"title\":\"$1\",\"markups\":[{\"sheet\":\"A-101\",\"instruction\":\"$1\"}]}" | field id; }

sink=$(submit "Add a sink")
call $ann POST $p/cut-off "{\"changes\":[\"$sink\"]}"   # or '{"sheets":["A-101"]}'
tile=$(submit "Change the tiles")
call $ann GET $p/cut-off   # The tiles are deferred, and A-101 has one markup to draft.

call $ann POST $p/queue/claim
call $ann POST $p/sheets/A-101/hand-in
call $cy POST $p/changes/$sink/markups/A-101/accept
call $ann POST $p/issues '{"sheets":["A-101"]}'   # Just the sink goes out, which ends the cut-off.
call $ann GET $p/changes/$tile                    # It's no longer deferred.
```

- A cut-off takes in each named change, and each named sheet's whole group. Then it takes in every begun change that shares a sheet with one that's in, including back-outs, until there are no more. It never gains a change or a sheet after that.
- Naming nothing gets 400. It gets 409 `cut_off_running` if the project has one, `nothing_to_issue` for a sheet with no open change, and `not_open` for a change that's unknown or closed.
- A sheet is *closed* while one of the cut-off's open changes is on it. Any other open change that names a closed sheet is *deferred* on all of its sheets, and is left out of groups, the queue, claims, issues and a sheet's `markups`. Issuing a sheet that has only those gets `nothing_to_issue`.
- A deferred change is still `open`, counts toward the limits, and can be withdrawn at once. Once none of its sheets is closed, it's an ordinary change again, with its original age.
- The cut-off's groups come first in the groups, the queue and the checks, and can be issued together or one at a time. Work on other sheets goes on, and may go out first.
- Its changes can be returned, withdrawn and backed out. A back-out stays in it until that's complete, but stops closing the sheets that it drops.
- It ends when none of its changes is open. Lifting it sooner undoes no work, and frees no sheet. With none running, `GET` and `DELETE` get 404 `no_cut_off`.
- It's shown with `cut_by`, `cut_at`, its open `changes`, those that are `deferred`, and its closed `sheets`. `outstanding` says what to chase: `{number, held_by, to_draft, being_drafted, to_check}` for each closed sheet where it has markups that aren't accepted.
- A change that's shown in full has `deferred`, and a group has `cut_off`.

## What's proved and what's tested

The proofs take Stet's server library on trust, to store the data and to say which account is calling. They're about accounts, so they can't tell if one person has two.

### Proved of every route, and also checked at every write

Issues:
- A change is issued on all of its sheets at once, including added ones, and only when every markup in it is accepted.
- An issue lists just the changes that go out in it, at least one, and each of its sheets carries one of them.
- An issue raises each of its sheets' revisions by exactly one, and nothing else changes a revision.
- A change is only left open on an issued sheet if it was deferred, and has never been claimed.
- Issues are numbered in order. An issue's record, its changes, its sheets' titles and its manager's name are never rewritten or removed.

The register:
- A sheet that any change has ever named is never removed, even if a back-out dropped it.

Drafting and checking:
- Nobody checks their own drafting. Whoever claims or hands in a markup holds its sheet and is recorded for good as one of its drafters, and none of its drafters can accept or return it.
- A markup is claimed before it's handed in, and handed in before it's accepted or returned.
- Only its sheet's holder or a manager releases a claimed markup. Once it's handed in, only a return or the start of a back-out undoes that.
- A markup's round starts at 0, and rises by one for a return or the start of a back-out, and for nothing else. So no two of its hand-ins have the same round.
- Only a checker who didn't draft a markup can give a reason for returning it, and only in their own name. A later reason replaces it, and nothing else erases it.
- A held sheet never passes to another drafter without first being freed, by its holder or a manager.

Changes:
- A change begins with every markup pending, loses sheets only as a back-out begins, and is final once it's issued or withdrawn. It keeps its title, its instructions, its submitter and the time it was submitted.
- A change gains a sheet only while it's open and isn't being backed out. That sheet is in the register, and its markup comes last, pending and with no drafters. Only an added markup has `added_by`, which always names the engineer who added it.
- Adding a sheet leaves every other markup as it was, in that change and all others. It changes no sheet's holder or revision.
- A back-out begins while none of the change's markups is being drafted. It puts each one that was ever claimed back to pending, and drops just the others.
- A begun change is only withdrawn by a back-out, once all of its markups are accepted again. A back-out is never issued, restarted or called off.

Cut-offs:
- A running cut-off never gains a change or a sheet, and an open change only leaves it when all of it is lifted.
- A deferred change is never claimed.

People:
- Only a project's own people change it. Setting roles, registering or removing a sheet, submitting, adding a sheet, withdrawing, drafting, checking, issuing, cutting off and lifting each take the role that the API's table gives.
- Someone who isn't a project's manager changes its people only by leaving.

### Proved of every route, but not checked as the server runs

These are true of a new server's data, and every write keeps them true. Data that's loaded from disk is assumed to meet them.
- While a markup is being drafted, one of its drafters holds its sheet. The proof that nobody checks their own drafting relies on this.
- Every begun change on a closed sheet is in the cut-off. So nothing outside a cut-off is in its groups, or keeps them from being issued.

### Proved of the functions that decide

It's only tested that the routes give these functions the right input, and save or show their answers unchanged.
- Looking up a project's or a sheet's open changes finds all of them and no others. Groups are made from just those that aren't deferred.
- Each of those is in a group, any two that share a sheet are in the same one, and no group could be split.
- Issuing a sheet picks just its group's changes if that group is shown as ready, and is refused if it isn't. Issuing several picks their groups and no others, and is refused as unfinished only if one of them is.
- A verdict on a markup succeeds just when it names that markup's round, its checker didn't draft it, and it's waiting to be checked or is an accepted one that's being returned.
- A partial claim takes just the sheet's waiting markups that aren't deferred, and that its drafter has claimed before or nobody has. None of them gains a drafter unless it had none.
- Withdrawing an open change is refused only while it's being backed out, or one of its markups is being drafted. Otherwise it's backed out if it has been begun, and withdrawn at once if it hasn't.
- A cut-off takes in the named changes, the named sheets' groups, each begun change that shares a sheet with one that's in, and nothing else. Making or lifting one changes no markup, and frees no sheet.
- A cut-off refuses an addition in just the two cases that the table of additions gives.
- Only `POST /join` signs anyone up, and only after checking the join key. If there's a key, that check only passes a value with the same SHA-256 hash.
- Looking up an outsider in a project gives the same refusal whatever is stored, and whether or not the project exists.

### Only checked at every write

A project keeps a manager, and it and its changes stay within their limits.

### Only tested

- That a route does what was asked, accepts a valid request, and shows the right things in its reply, each once. That includes an issue list reading the same each time.
- That no reply shows an outsider anything of a project, and what a repeat gets once its sender has left one.
- That only a checker can list the checks.
- The order of the groups, the queue and the checks, and the counts in them and in a cut-off's `outstanding`.
- That `wrong_round` comes after a verdict's other refusals.
- When a claim is partial, and which sheets `POST /queue/claim` passes over. So it's only tested that the limit on takeovers never keeps a markup from one of its earlier drafters.
- Changing a password, and how long sessions and idempotency keys last.
- That a drafter's sheets are freed when they lose that role or leave.
- Reading `JOIN_KEY` and the `join-key` header.

The tests compare the server with a plain model, compare what an outsider is sent with and without a project, break each rule on purpose, and try races, crashes, full memory and the largest backlogs.
