// A project is one set of drawings, with its own people, changes and issues.
import json { Json }
import server/http { Created, Reply, Request, Response, SignedIn }
import server/verbs { Verbs }
import /src/core/words { Title }
import /src/state { database }

pub fn add_routes(edit router: http.Router<Text>) { router.write("POST /projects", create) }

data NewProject is Json { name: Title }
data ProjectView is Json { id: Text, name: Text }

fn create(caller: SignedIn<Text>, request: Request, new: NewProject) -> Response {
  database.write(request, caller, (state, tx) => {
    id = state.add_project(edit tx, new.name)
    Created(ProjectView { id, name: new.name }).respond()
  })
}
