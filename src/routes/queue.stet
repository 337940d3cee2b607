// The groups of sheets that must go out together.
import json { Json }
import server/http { Request, SignedIn }
import server/verbs { Verbs }
import /src/core/groups { Group, find_groups }
import /src/state { database }
import ./views { ChangeName }

pub fn add_routes(edit router: http.Router<Text>) {
  router.read("GET /projects/:project/groups", list_groups)
}

data GroupView is Json { sheets: List<Text>, changes: List<ChangeName> }
data GroupList is Json { groups: List<GroupView> }

fn show_group(group: Group) -> GroupView {
  GroupView {
    sheets: group.sheets(),
    changes: group.changes.map(entry => ChangeName { id: entry.id, title: entry.change.title }),
  }
}

fn list_groups(caller: SignedIn<Text>, request: Request, project: Str) -> GroupList {
  database.read(request, state => {
    open = state.open_changes(state.viewer(caller, project))
    GroupList { groups: find_groups(open).map(show_group) }
  })
}
