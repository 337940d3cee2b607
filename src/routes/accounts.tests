import json
import server/scenarios { Reply, TestClient, anonymous, as_user }
import /src/office { sign_up, with_server }

with scenarios

fn send_login(path: Str, name: Str, password: Str) -> Reply {
  anonymous().post(path, json.object().put("name", name).put("password", password).finish())
}

fn change_password(person: TestClient, from: Str, to: Str) -> Reply {
  person.post("/password", json.object().put("old_password", from).put("new_password", to).finish())
}

fn is_signed_in(person: TestClient) -> Bool {
  status = person.get("/projects").status()
  expect status is 200 | 401
  status == 200
}

test "changing a password shuts out whoever stole it, and nobody else" {
  with_server(() => {
    (ann, bo) = (sign_up("ann"), sign_up("bo"))
    thief = as_user("thief").with_login(send_login("/login", "ann", "ann password"))
    changed = change_password(ann, "ann password", "a fresh secret")
    expect changed.status() == 200

    expect [ann, thief, bo, as_user("ann").with_login(changed)].map(is_signed_in)
      == [false, false, true, true]
    expect send_login("/login", "ann", "ann password").status() == 401
    expect send_login("/login", "ann", "a fresh secret").status() == 200
  })
}
