// The groups of sheets that must go out together, and what each drafter and checker should take up
// next.
import error
import json { Json }
import server/http { Request, Response, SignedIn }
import server/verbs { Verbs }
import /src/core/change { OpenChange }
import /src/core/steering { Progress, Ranked, rank_groups }
import /src/core/takeovers { waiting_by_sheet }
import /src/state { State, Viewer, database }
import ./drafting
import ./paging { PageSize }
import ./repeats { write_in }
import ./views { ChangeName, MarkupView, name_change, show_markup }

pub fn add_routes(edit router: http.Router<Text>) {
  router.read("GET /projects/:project/groups", list_groups)
  router.read("GET /projects/:project/queue", list_queue)
  router.write("POST /projects/:project/queue/claim", claim_next)
  router.read("GET /projects/:project/checks", list_checks)
}

data GroupView {
  ready: Bool,
  cut_off: Bool,
  sheets: List<Text>,
  changes: List<ChangeName>,
  markups: Progress,
}

data GroupList is Json { groups: List<GroupView> }

fn show_group(ranked: Ranked) -> GroupView {
  Ranked { group, is_cut_off, progress } = ranked
  GroupView {
    ready: progress.is_ready(),
    cut_off: is_cut_off,
    sheets: group.sheets(),
    changes: group.changes.map(entry => name_change(entry.id, entry.change)),
    markups: progress,
  }
}

fn list_groups(caller: SignedIn<Text>, request: Request, project: Str) -> GroupList {
  database.read(request, state => {
    active = state.active_changes(state.viewer(caller, project))
    GroupList { groups: rank_groups(active).map(show_group) }
  })
}

// The next two lists are reordered by each step of work, so they have a top and no later pages.
data Top is http.Query { limit: PageSize = 50 }

// `markups` is how many are waiting for a drafter, and `left_in_group` how many in the sheet's
// group are not yet accepted.
data QueuedSheet { number: Text, title: Text, markups: Int, left_in_group: Int }
data Queue is Json { sheets: List<QueuedSheet>, total: Int }

// The sheets that are free to claim, best first.
fn free_sheets(state: State, viewer: Viewer, active: [OpenChange]) -> List<QueuedSheet> {
  var free = List<QueuedSheet>()
  for ranked in rank_groups(active) {
    left_in_group = ranked.progress.unaccepted()
    for (number, markups) in ranked.waiting_sheets() {
      sheet = state.known_sheet(viewer, number)
      if sheet.holder is not none { continue }

      free.push(QueuedSheet { number, title: sheet.title, markups, left_in_group })
    }
  }

  free
}

fn list_queue(caller: SignedIn<Text>, request: Request, project: Str, top: Top) -> Queue {
  database.read(request, state => {
    viewer = state.viewer(caller, project)
    sheets = free_sheets(state, viewer, state.active_changes(viewer))
    Queue { sheets: sheets.first_items(top.limit), total: sheets.size }
  })
}

// Claims the first sheet in the queue on which this drafter can take something.
pub fn claim_best(edit state: State, drafter: Viewer) -> Response {
  active = state.active_changes(drafter)
  sheets = free_sheets(state, drafter, active)
  if sheets.is_empty() {
    fail error.conflict("the queue is empty", code: "nothing_to_draft")
  }

  // This gives each sheet's `share_of` in one pass, where asking for each would reread its changes.
  (waiting, room) = (waiting_by_sheet(active, drafter.id), state.room_for_takeovers(drafter))
  best = sheets.first_where(sheet => waiting[sheet.number].share(room) is not :nothing)
    else fail drafting.too_many_takeovers()
  drafting.claim_sheet(edit state, drafter, best.number)
}

fn claim_next(caller: SignedIn<Text>, request: Request, project: Str) -> Response {
  write_in(project, request, caller, (state, tx) => {
    claim_best(edit state, state.actor(tx, project, :draft))
  })
}

data Checks is Json { markups: List<MarkupView>, total: Int }

// The markups that the caller could accept now, which leaves out their own drafting.
fn list_checks(caller: SignedIn<Text>, request: Request, project: Str, top: Top) -> Checks {
  database.read(request, state => {
    checker = state.viewer(caller, project)
    checker.permit(:check)
    var checks = Checks { markups: [], total: 0 }
    for ranked in rank_groups(state.active_changes(checker)) {
      for entry in ranked.group.changes {
        for sheet, markup in entry.change.markups {
          if markup.refusal(checker.id, :accept) is not none { continue }

          checks.total += 1
          if checks.total <= top.limit {
            checks.markups.push(show_markup(state, checker, entry.id, entry.change, sheet))
          }
        }
      }
    }

    checks
  })
}
