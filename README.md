# Drawing Markup Queue

This is an HTTP service for a drawing office. It bundles engineers' changes by sheet, and works out which sheets must be issued together so that no change appears half made.

An engineer submits a *change*, with a *markup* for each sheet that it affects. A drafter claims a sheet with its waiting markups and hands it in, and a checker accepts or returns each markup. Changes that share a sheet, directly or through others, form a *group*, and the queue offers the nearly finished groups first. Once every markup in a group is accepted, a manager can *issue* it.

**The main rules are proved of every route.** A change is issued on all of its sheets at once, and only when every markup in it is accepted. An issue raises each of its sheets' revisions by exactly one. Nobody checks their own drafting, and only a project's own people change it. What the replies show, the order of the queue, and passwords and sessions are only tested. [The last section](#whats-proved-and-whats-tested) has the detail.

## Trying it

    stet build
    tmp/main

The server listens on http://127.0.0.1:8080 and keeps its data in data/. Read [Running a server](#running-a-server) before you let others reach it.

In another shell, this takes one change from submission to issue. Ann does everything but the checking.

```sh
call() { curl -s -X "$2" "127.0.0.1:8080$3" -H "Authorization: Bearer $1" ${4:+--json "$4"}; echo; }
field() { python3 -c "import json, sys; print(json.load(sys.stdin)['$1'])"; }

ann=$(curl -s 127.0.0.1:8080/join --json '{"name":"ann","password":"a long password"}' | field token)
cy=$(curl -s 127.0.0.1:8080/join --json '{"name":"cy","password":"another long one"}' | field token)
p=/projects/$(call $ann POST /projects '{"name":"Clinic"}' | field id)
call $ann PUT $p/people/ann '{"roles":["manager","engineer","drafter"]}'
call $ann PUT $p/people/cy '{"roles":["checker"]}'
call $ann POST $p/sheets '{"number":"A-101","title":"Floor plan","revision":2}'
call $ann POST $p/sheets '{"number":"E-201","title":"Lighting"}'

door=$(call $ann POST $p/changes '{"title":"Move door 12","markups":[
  {"sheet":"A-101","instruction":"Move door 12 east by 600"},
  {"sheet":"E-201","instruction":"Move the switch with it"}]}' | field id)

for _ in 1 2; do
  sheet=$(call $ann POST $p/queue/claim | field number)
  call $ann POST $p/sheets/$sheet/hand-in
  call $cy POST "$p/changes/$door/markups/$sheet/accept?round=0"
done

call $ann POST $p/issues '{"sheets":["A-101"]}'   # A-101 goes out at revision 3, and E-201 at 1.
```

## Everyday work

These routes are under `/projects/ID`, and take a bearer token, as in the example. One person may have several roles.

| Route | Who | What it does |
|-|-|-|
| `POST /sheets` `{number, title, revision?}` | manager, engineer | Registers a sheet, at revision 0 by default |
| `GET /sheets`, `GET /sheets/NUMBER` | everyone | Shows the register, or one sheet with its open markups |
| `POST /changes` `{title, markups: [{sheet, instruction}]}` | engineer | Submits a change |
| `GET /changes?status=`, `GET /changes/ID` | everyone | Shows the changes that are `open` (the default), `issued` or `withdrawn`, or one change |
| `GET /groups` | everyone | Shows the groups and their progress, with the nearest to finished first |
| `GET /queue` | everyone | Lists the sheets that are free to claim, in the groups' order |
| `POST /queue/claim`, `POST /sheets/NUMBER/claim` | drafter | Claims the first of those that you can, or the one named |
| `POST /sheets/NUMBER/hand-in` | its holder | Sends the claimed markups for checking |
| `POST /sheets/NUMBER/release` | its holder, manager | Puts them back in the queue |
| `GET /checks` | checker | Lists the markups that you may accept, in the groups' order |
| `POST /changes/ID/markups/NUMBER/accept?round=` | checker | Accepts a markup |
| `POST /changes/ID/markups/NUMBER/return?round=` `{reason}` | checker | Sends it back to be drafted again |
| `POST /issues` `{sheets}` | manager | Issues those sheets' whole groups, and returns the issue list |
| `GET /issues`, `GET /issues/N` | everyone | Shows the issue lists, newest first, or one of them |

**Sheets go in the order of their text, so A-10 comes before A-2.** That's so in the register, in an issue list, and within a group in the groups and the queue. A change's markups keep the order that they were given in, and the checks follow that.

A markup's `stage` is `pending`, `drafting`, `drafted`, `returned` or `accepted`. An accepted one can still be returned until it's issued, and only the latest reason is kept.

A markup's `round` starts at 0, and rises by one when it's returned or its back-out begins. An accept or a return names the round that the checker saw, which is 0 if it's left out. If that's not the markup's round, and nothing else is wrong, it gets 409 `wrong_round`, and the checker should look again. Anything but a whole number from 0 up gets 400.

## When plans change

| Route | Who | What it does |
|-|-|-|
| `DELETE /sheets/NUMBER` | manager, engineer | Removes a sheet that no change has ever named |
| `POST /changes/ID/markups` `{sheet, instruction}` | engineer | Adds a missed sheet to an open change, and returns the whole change |
| `POST /changes/ID/withdraw` | manager, engineer | Withdraws a change, or starts to back it out |
| `POST /cut-off` `{sheets?, changes?}` | manager | Starts a cut-off, and returns it |
| `GET /cut-off` | everyone | Shows the running cut-off, and what's left to do in it |
| `DELETE /cut-off` | manager | Lifts it |

### Correcting the register

To correct a sheet, remove it and register it again. Once a change has named it, that gets 409 `sheet_in_use`, even after a withdrawal or a back-out.

### Adding a missed sheet

Any of a project's engineers can add a sheet to any of its open changes, and gets 201. The new markup comes last, `pending`, and has `added_by`, which other markups leave out. If someone holds its sheet, it waits for the next claim. The change keeps its id, title, submitter, age and work. Groups that it now links become one, which isn't ready until the new markup is accepted.

A sheet that isn't in the register gets 400 `unknown_sheet`, and one that's already in the change gets 400 `repeated_sheet`. A change that's issued or withdrawn gets 409 `not_open`, and one that's being backed out gets 409 `backing_out`.

### Backing out a change

A change is *begun* once any of its markups has been claimed, even if that was released. One that isn't is withdrawn at once. A begun one may be on the drawings, so withdrawing it starts a *back-out*, which can't be called off.

- Each markup that was ever claimed goes back to `pending`, with its instruction, drafters and last return. It now means "make sure that this sheet shows none of this", and is drafted and checked like any other. The other markups leave the change at once.
- The change and its markups are shown with `back_out` true from then on.
- The change stays `open` and holds up its group until the last of those is accepted, which makes it `withdrawn`. It's never in an issue list, and raises no revision.
- Withdrawing gets 409 `sheet_held` while one of its markups is `drafting`, and 409 `backing_out` once the back-out has begun.

### Cutting off

Every new change joins its sheets' group, so a busy group may never finish. A manager can then make a *cut-off*, which sends some changes out next while the others wait. Name a change to send out as little else as possible, or a sheet to send out its whole group as it stands. This goes on from the first example.

```sh
submit() { call $ann POST $p/changes "{\"title\":\"$1\",\"markups\":[{\"sheet\":\"A-101\",\"instruction\":\"$1\"}]}" | field id; }

sink=$(submit "Add a sink")
call $ann POST $p/cut-off "{\"changes\":[\"$sink\"]}"   # or '{"sheets":["A-101"]}'
tile=$(submit "Change the tiles")
call $ann GET $p/cut-off   # The tiles are deferred, and A-101 has one markup to draft.

call $ann POST $p/queue/claim
call $ann POST $p/sheets/A-101/hand-in
call $cy POST $p/changes/$sink/markups/A-101/accept
call $ann POST $p/issues '{"sheets":["A-101"]}'   # Just the sink goes out, which ends the cut-off.
call $ann GET $p/changes/$tile                    # It's no longer deferred.
```

- A cut-off takes in each named change, and each named sheet's whole group. Then it takes in every begun change that shares a sheet with one that's in, including back-outs, until there are no more. It never gains a change or a sheet after that.
- A sheet is *closed* while one of the cut-off's open changes is on it. Any other open change that names a closed sheet is *deferred* on all of its sheets, and is left out of groups, the queue, claims, issues and a sheet's `markups`. It's still `open`, and is an ordinary change again once none of its sheets is closed.
- The cut-off's groups come first in the groups, the queue and the checks, and can be issued together or one at a time. Work on other sheets goes on, and may go out first.
- It ends when none of its changes is open. Lifting it sooner undoes no work, and frees no sheet.

A cut-off is shown with `cut_by`, `cut_at`, its open `changes`, those that are `deferred`, and its closed `sheets`. Its `outstanding` says what to chase, with `{number, held_by, to_draft, being_drafted, to_check}` for each closed sheet that has work left. A change that's shown in full has `deferred`, and a group has `cut_off`.

Naming nothing gets 400. A request gets 409 `cut_off_running` if the project has one, `nothing_to_issue` for a sheet with no open change, and `not_open` for a change that's unknown or closed. With none running, `GET` and `DELETE` get 404 `no_cut_off`.

A cut-off refuses two kinds of addition. To get past either, a manager lifts it, and cuts off again once the sheet has been added.

| The change is | A closed sheet | Any other sheet |
|-|-|-|
| In the cut-off | is added | gets 409 `in_cut_off` |
| Outside it, and begun | gets 409 `sheet_closed` | is added |
| Outside it, and not begun | is added, and the change is deferred | is added |

## Projects, people and accounts

`POST /projects` takes `{name}` and makes you its manager, and `GET /projects` lists yours. These are under `/projects/ID`.

| Route | Who | What it does |
|-|-|-|
| `GET /people` | everyone | Lists the project's people |
| `PUT /people/NAME` `{roles}` | manager | Gives an account any of `manager`, `engineer`, `drafter` and `checker` |
| `DELETE /people/NAME` | manager, or NAME | Removes them from the project |

Whoever leaves or stops being a drafter has their sheets released. People are told apart by their accounts, so a manager mustn't give one person two.

`POST /join` and `POST /login` take `{name, password}` and return a `token`, which `POST /logout` ends. A session also ends 30 days after it began, however much it's used. An account can have 20, and a login past that ends the one that was least recently used.

`POST /password`, when signed in, takes `{old_password, new_password}` and returns a new `token`. The old password and all earlier tokens stop working. A wrong old password gets 403 `bad_password`, and the new one is checked as in joining. **A forgotten password can't be reset, so give each project a second manager.**

## Writing a client

### Refusals

A refusal looks like `{"error":"sheet_held","message":"…"}`. Someone outside a project gets 404, and someone without the role gets 403.

### Paging

Lists of projects, sheets, changes and issues take `limit`, from 1 to 200, and `from`, which is the previous page's `next`. The queue and the checks take only `limit`.

### Retries

To retry a write safely, send an `idempotency-key` header. A repeat gets the first reply, or 409 `already_done` if that can't be sent again, as when it was over 1 MB, the server's memory was half full, or you have since left that project. **A key is only kept for a day.** After that a repeat is a new write, so look for the first one before you retry, or a submission could make a second change.

### Limits

- A sheet's number has up to 32 capitals, digits, dots, hyphens and underscores. A title has up to 200 characters, an instruction or a reason 2,000, and a change 500 markups. A submission has to fit in 2 MB.
- A member can create 100 projects, and each can have 10,000 sheets in its register. Over its whole life, it can have 1,000 people and 200,000 markups, of which 10,000 may be open at once, and 500 on one sheet. Passing one of these, or adding a 501st sheet to a change, gets 409.
- A *takeover* is a claim of a markup by someone new to it, after its first drafter. A project's open markups can have 100,000 between them. A claim that would pass that takes just the waiting markups that aren't takeovers, and gets 409 if there are none. `POST /queue/claim` passes over such sheets, and gets that 409 only if the queue has no others. So at the limit, a markup waits for one of its earlier drafters, whom a manager may have to bring back.

## Running a server

`HOST`, `PORT` and `DATA` say where the server listens and keeps its data, and `HOSTS` lists any domain names that it's called by. `GET /healthz` needs no token. All of the data is also held in memory, and writes that add to it get 507 once that's three quarters full. `STET_MEMORY`, as in `STET_MEMORY=2G`, sets how much there is.

**Set `JOIN_KEY` on any server that others can reach.** Without it, anyone can make an account and fill the server's memory. With it, `POST /join` needs that value in a `join-key` header, and otherwise gets 403 `bad_join_key`. No other route needs it. The server won't start if the key has fewer than 16 characters. Guesses aren't limited, so use a random one, such as from `openssl rand -hex 16`.

## What's proved and what's tested

`stet prove` checks the proofs, and `stet test --scripts` runs the tests. The proofs take Stet's server library on trust, to store the data and to say which account is calling. They're about accounts, so they can't tell if one person has two.

### Proved of every route

These are also checked at every write. src/rules/ has the full list, by subject.

- A change is issued on all of its sheets at once, and only when every markup in it is accepted. It's only left open on an issued sheet if it was deferred, and has never been claimed.
- An issue lists just the changes that go out in it, and each of its sheets carries one of them. It raises each of their revisions by exactly one, and nothing else changes a revision.
- An issue's record, its changes, its sheets' titles and its manager's name are never rewritten or removed. A sheet that any change has ever named stays in the register.
- Whoever claims or hands in a markup holds its sheet, and is recorded for good as one of its drafters. None of its drafters can accept or return it.
- A held sheet only passes to another drafter once its holder or a manager has freed it.
- A markup is claimed before it's handed in, and handed in before it's accepted or returned. Only a return or the start of a back-out undoes a hand-in, and no two of its hand-ins have the same round.
- A change keeps its title and instructions, and is final once it's issued or withdrawn. Adding a sheet to it changes no other markup, and no sheet's holder or revision.
- A back-out puts each markup that was ever claimed back to pending, and drops just the others. A begun change is only withdrawn once all of those are accepted again, and a back-out is never issued, restarted or called off.
- A running cut-off never gains a change or a sheet, and a deferred change is never claimed.
- Only a project's own people change it, and each write takes the role that the tables above give.

Two more aren't checked as the server runs. Every write keeps them true, and data that's loaded from disk is assumed to meet them.

- While a markup is being drafted, one of its drafters holds its sheet. The proof that nobody checks their own drafting relies on this.
- Every begun change on a closed sheet is in the cut-off, so nothing outside a cut-off holds up its groups.

### Proved of the functions that decide

It's only tested that the routes give these functions the right input, and save or show their answers unchanged.
- Looking up a project's or a sheet's open changes finds all of them and no others. Groups are made from just those that aren't deferred.
- Each of those is in a group, any two that share a sheet are in the same one, and no group could be split.
- Issuing a sheet picks just its group's changes if that group is shown as ready, and is refused if it isn't. Issuing several picks their groups and no others, and is refused as unfinished only if one of them is.
- A verdict on a markup succeeds just when it names that markup's round, its checker didn't draft it, and it's waiting to be checked or is an accepted one that's being returned.
- A partial claim takes just the sheet's waiting markups that aren't deferred, and that its drafter has claimed before or nobody has. None of them gains a drafter unless it had none.
- Withdrawing an open change is refused only while it's being backed out, or one of its markups is being drafted. Otherwise it's backed out if it has been begun, and withdrawn at once if it hasn't.
- A cut-off takes in the named changes, the named sheets' groups, each begun change that shares a sheet with one that's in, and nothing else. Making or lifting one changes no markup, and frees no sheet.
- A cut-off refuses an addition in just the two cases that the table of additions gives.
- Only `POST /join` signs anyone up, and only after checking the join key. If there's a key, that check only passes a value with the same SHA-256 hash.
- Looking up an outsider in a project gives the same refusal whatever is stored, and whether or not the project exists.

### Only checked at every write

A project keeps a manager, and it and its changes stay within their limits.

### Only tested

- It's only tested that a route accepts a valid request, does what was asked, and shows the right things in its reply, each once. That includes an issue list reading the same each time, and `wrong_round` coming after a verdict's other refusals.
- The same goes for who sees what: that no reply shows an outsider anything of a project, that only a checker can list the checks, and what a repeat gets once its sender has left.
- The order of the groups, the queue and the checks is only tested, as are the counts in them and in a cut-off's `outstanding`.
- So is when a claim is partial, and which sheets `POST /queue/claim` passes over. That means it isn't proved that the limit on takeovers never keeps a markup from one of its earlier drafters.
- So are changing a password, how long sessions and idempotency keys last, reading `JOIN_KEY` and its header, and freeing the sheets of someone who stops being a drafter.

The tests compare the server with a plain model, compare what an outsider is sent with and without a project, break each rule on purpose, and try races, crashes, full memory and the largest backlogs.
