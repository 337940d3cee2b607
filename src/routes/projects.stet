// A project is one set of drawings, with its own people, changes and issues.
import json { Json }
import server/http { Created, Reply, Request, Response, SignedIn }
import server/verbs { Verbs }
import /src/core/roles { Role }
import /src/core/words { Title }
import /src/state { database }
import ./paging { Paging }
import ./repeats { withhold_if_left }

pub fn add_routes(edit router: http.Router<Text>) {
  router.write("POST /projects", create)
  router.read("GET /projects", list)
}

data NewProject is Json { name: Title }
data ProjectView is Json { id: Text, name: Text, your_roles: List<Role> }
data ProjectList is Json { projects: List<ProjectView>, next: Text? }

fn create(caller: SignedIn<Text>, request: Request, new: NewProject) -> Response {
  response = database.write(request, caller, (state, tx) => {
    id = state.add_project(edit tx, new.name)
    Created(ProjectView { id, name: new.name, your_roles: [:manager] }).respond()
  })

  if not response.is_repeat { return response }
  withhold_if_left(created_id(response), request, caller, response)
}

fn created_id(response: Response) -> Text {
  body = response.bytes() else panic("this reply has no secret to hide")
  json.decode<ProjectView>(body).id catch _ { panic("only a new project's reply is stored") }
}

fn list(caller: SignedIn<Text>, request: Request, paging: Paging) -> ProjectList {
  database.read(request, state => {
    page = state.memberships(caller, paging.from, paging.limit)
    projects = page.items.map(membership => ProjectView {
      id: membership.project_id,
      name: membership.project_name,
      your_roles: membership.roles,
    })

    ProjectList { projects, next: page.next }
  })
}
