# Drawing Markup Queue

An HTTP service that bundles engineers' changes by sheet, and works out which sheets must be issued together so that no change appears half made.

An engineer submits a *change*, with a *markup* for each sheet that it affects. A drafter claims a sheet with its waiting markups and hands it in, and a checker accepts or returns each markup. Changes that share a sheet, directly or through others, form a *group*. The queue offers the nearly finished groups first. Once every markup in a group is accepted, a manager can *issue* it, which raises each of its sheets' revisions by one.

## Running it

    stet build
    tmp/main

It listens on http://127.0.0.1:8080 and keeps its data in data/. `HOST`, `PORT` and `DATA` change those, and `HOSTS` lists any domain names that it's called by.

This takes one change from submission to issue. Ann does everything but the checking.

```sh
call() { curl -s -X "$2" "127.0.0.1:8080$3" -H "Authorization: Bearer $1" ${4:+--json "$4"}; echo; }
field() { python3 -c "import json, sys; print(json.load(sys.stdin)['$1'])"; }

ann=$(curl -s 127.0.0.1:8080/join --json '{"name":"ann","password":"a long password"}' | field token)
cy=$(curl -s 127.0.0.1:8080/join --json '{"name":"cy","password":"another long one"}' | field token)
p=/projects/$(call $ann POST /projects '{"name":"Clinic"}' | field id)
call $ann PUT $p/people/ann '{"roles":["manager","engineer","drafter"]}'
call $ann PUT $p/people/cy '{"roles":["checker"]}'
call $ann POST $p/sheets '{"number":"A-101","title":"Floor plan","revision":2}'
call $ann POST $p/sheets '{"number":"E-201","title":"Lighting"}'

door=$(call $ann POST $p/changes '{"title":"Move door 12","markups":[
  {"sheet":"A-101","instruction":"Move door 12 east by 600"},
  {"sheet":"E-201","instruction":"Move the switch with it"}]}' | field id)

for _ in 1 2; do
  sheet=$(call $ann POST $p/queue/claim | field number)
  call $ann POST $p/sheets/$sheet/hand-in
  call $cy POST $p/changes/$door/markups/$sheet/accept
done

call $ann POST $p/issues '{"sheets":["A-101"]}'   # A-101 goes out at revision 3, and E-201 at 1.
```

## The API

`POST /join` and `POST /login` take `{name, password}` and return a bearer `token`, which `POST /logout` ends. `POST /projects` takes `{name}` and makes you its manager, and `GET /projects` lists yours. The rest are under `/projects/ID`. One person may have several roles.

| Route | Who | What it does |
|-|-|-|
| `GET /people` | everyone | Lists the project's people |
| `PUT /people/NAME` `{roles}` | manager | Gives an account any of `manager`, `engineer`, `drafter` and `checker` |
| `DELETE /people/NAME` | manager | Removes them from the project |
| `POST /sheets` `{number, title, revision?}` | manager, engineer | Registers a sheet, at revision 0 by default |
| `GET /sheets`, `GET /sheets/NUMBER` | everyone | The register, or one sheet with its open markups |
| `POST /changes` `{title, markups: [{sheet, instruction}]}` | engineer | Submits a change |
| `GET /changes?status=`, `GET /changes/ID` | everyone | Changes that are `open` (the default), `issued` or `withdrawn`, or one change |
| `POST /changes/ID/withdraw` | manager, engineer | Withdraws a change that nobody has begun |
| `GET /groups` | everyone | The groups and their progress, nearest to finished first |
| `GET /queue` | everyone | The sheets that are free to claim, in that order |
| `POST /queue/claim`, `POST /sheets/NUMBER/claim` | drafter | Claims the first of those, or the one named |
| `POST /sheets/NUMBER/hand-in` | its holder | Sends the claimed markups for checking |
| `POST /sheets/NUMBER/release` | its holder, manager | Puts them back in the queue |
| `GET /checks` | checker | The markups that you may accept, nearly finished groups first |
| `POST /changes/ID/markups/NUMBER/accept` | checker | Accepts a markup |
| `POST /changes/ID/markups/NUMBER/return` `{reason}` | checker | Sends it back to be drafted again |
| `POST /issues` `{sheets}` | manager | Issues those sheets' whole groups, and returns the issue list |
| `GET /issues`, `GET /issues/N` | everyone | Issue lists, newest first, or one of them |

- A markup's `stage` is `pending`, `drafting`, `drafted`, `returned` or `accepted`.
- Lists of projects, sheets, changes and issues take `limit` (up to 200), and `from`, which is the previous page's `next`. The queue and the checks take only `limit`.
- A refusal looks like `{"error":"sheet_held","message":"…"}`. Someone outside a project gets 404, and someone without the role gets 403.
- To retry a write safely, send an `idempotency-key` header.
- A sheet's number has up to 32 capitals, digits, dots, hyphens and underscores. A title has up to 200 characters, an instruction or a reason 2,000, and a change 500 markups within 2 MB.
- A member can create 100 projects. Each can have 1,000 people, 10,000 sheets and 200,000 markups, of which 10,000 may be open at once, and 500 on one sheet.

## What's proved and what's tested

These are proved of every route, taking the store library on trust, and are also checked at every write:
- A change is issued on all of its sheets at once, and only when every markup in it is accepted.
- No account accepts or returns a markup that it's recorded as a drafter of, and no edit of a markup drops a drafter from that record.
- An issue raises each of its sheets' revisions by exactly one, and nothing else changes a revision.
- Issues are numbered in order, and an issue's record of its changes and revisions never changes.
- A held sheet never passes to another drafter without first being freed.
- A change that has a recorded drafter is never withdrawn, and only a manager changes an existing project's people.

These are proved of the functions that decide them, given the list of open changes. That the list is complete is only tested, and so is how groups are gathered for display.
- Changes that share a sheet are in one group, and no group could be split.
- An issue leaves behind no change that's on one of its changes' sheets, and a finished group is never refused as unfinished.

These are checked at every write, and tested, but not proved:
- No sheet is issued while it has an open change.
- Only a sheet's holder drafts on it, and they're recorded as a drafter of each markup that they claim.
- A change begins with every markup pending, keeps its sheets, and is final once it's issued or withdrawn.

The rest is only tested. That includes keeping projects apart, what each role may do, the order of the queue, and what replies show. The tests compare the server with a plain model, and try races, crashes and the largest backlogs.
