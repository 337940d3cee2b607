import server/scenarios { anonymous }
import /src/office { sign_up, with_server }

with scenarios

test "a project needs a name and a signed-in creator" {
  with_server(() => {
    mia = sign_up("mia")
    expect anonymous().post("/projects", `{"name":"Clinic"}`).status() == 401
    expect mia.post("/projects", `{"name":" "}`).status() == 400
    expect mia.post("/projects", `{"name":"Clinic"}`).text_at("name") == "Clinic"
  })
}

test "a member creates at most 100 projects" {
  with_server(() => {
    mia = sign_up("mia")
    for _ in 0..100 {
      expect mia.post("/projects", `{"name":"Clinic"}`).status() == 201
    }

    expect mia.post("/projects", `{"name":"Clinic"}`).status() == 409
    expect sign_up("bo").post("/projects", `{"name":"Clinic"}`).status() == 201
  })
}
