// Tests of who may see and do what, across all of the routes, which they find by themselves. Each
// feature's own tests, including its races, are in routes/.
import server/access_test { Customer }
import server/request_search
import server/scenarios { TestClient, anonymous, as_user }
import server/two_worlds
import ./office {
  Office, change_body, markup_body, new_office, open_office, send_passwords, sign_up, with_server,
}

fn set_up_customer(name: Str) -> Customer {
  office = open_office(name)
  spare = office.hire("{name}sam", ["manager", "engineer", "drafter", "checker"])
  office.add_sheets(["A", "B", "C", "D", "E"])

  // Each request is sent once, and the project is left where it would work again.
  expect office.remove_sheet("E").status() == 204
  office.add_sheets(["E"])
  door = office.submit(["A", "B"])
  for verb in ["claim", "release", "claim", "hand-in"] {
    expect office.on_sheet(office.drafter, verb, "A").status() == 200
  }

  // A verdict only works once, and is only tried as those whom the set-up is done with. So Max does
  // the rest of the drafting and managing.
  deputy = office.hire("{name}max", ["manager", "drafter"])
  rest = Office { ..office, manager: deputy, drafter: deputy }
  expect rest.accept(rest.checker, door, "A").status() == 200
  expect rest.send_back(rest.checker, door, "A").status() == 200
  rest.draft(rest.drafter, "A")

  for turn in 0..2 {
    _ = rest.submit(["C", "D"])
    for sheet in ["C", "D"] { rest.finish(sheet) }
    if turn == 0 { expect rest.issue(["C", "D"]).status() == 201 }
  }

  duct = rest.submit(["A"])
  expect rest.add_markup(duct, "B").status() == 201
  expect rest.on_sheet(rest.drafter, "claim", "A").status() == 200
  expect rest.withdraw(rest.submit(["B"])).status() == 200
  expect rest.cut_off(["A", "B"]).status() == 201 and rest.lift().status() == 204
  expect rest.cut_off(changes: [door, duct]).status() == 201

  // Lee's password stays the same, so that the request would work again.
  password = "{name}lee password"
  lee = as_user("{name}lee").with_login(send_passwords(sign_up("{name}lee"), password, password))

  Customer {
    people: [
      office.manager,
      deputy,
      office.pat,
      office.engineer,
      office.drafter,
      office.checker,
      lee,
    ],
    refused: [
      (office.pat, "PUT DELETE /projects/:project/people/*"),
      (office.pat, "POST /projects/:project/issues"),
      (office.pat, "POST DELETE /projects/:project/cut-off"),
      (office.engineer, "POST /projects/:project/sheets/:number/*"),
      (office.engineer, "POST /projects/:project/queue/claim"),
      (office.drafter, "POST /projects/:project/changes/*"),
      (office.drafter, "DELETE /projects/:project/sheets/*"),
      (office.checker, "POST DELETE /projects/:project/sheets/*"),
      (office.manager, "POST /projects/:project/changes/:id/markups"),
      (office.manager, "POST /projects/:project/changes/:id/markups/*"),
    ],
    leavers: [(spare, office.manager.new_request("DELETE", "{office.path}/people/{name}sam", ""))],
  }
}

test "each route keeps projects apart" with scenarios {
  set_time_limit(5m)

  // A manager may add any account to their own project, by its name.
  anyone_may_be_added: access_test.Exception =
    :shared_input("PUT /projects/:project/people/:name", "name")
  access_test.run(with_server, set_up_customer, [anyone_may_be_added])
}

test "no sequence of requests breaks a rule" (seed: request_search.Seed) with scenarios {
  request_search.run(with_server, seed, set_up_customer)
}

// A project where one person has every role. The next two tests try every name and id in their
// scenes on every route, so those have as few as they can.
fn solo_office(name: Str, person: TestClient) -> Office {
  office = new_office(person)
  office.set_roles(name, ["manager", "engineer", "drafter", "checker"])
  office
}

// Their inputs have to agree with each other, so two_worlds can't make these requests up.
fn try_each_step(office: Office, outsider: TestClient, change: Str) {
  for verb in ["claim", "hand-in", "release"] { _ = office.on_sheet(outsider, verb, "A") }
  _ = (office.accept(outsider, change, "A"), office.send_back(outsider, change, "A"))
  _ = outsider.post("{office.path}/changes/{change}/markups", markup_body("A"))
  _ = outsider.post("{office.path}/issues", `{"sheets":["A"]}`)
  _ = outsider.post("{office.path}/cut-off", `{"sheets":["A"]}`)
  _ = outsider.delete("{office.path}/people/ann")
  _ = outsider.delete("{office.path}/sheets/A")
  _ = send_passwords(outsider, "ann password", "a fresh secret")
}

// Bo used to be in Ann's project, and his own has a sheet with the same number.
test "nothing that an outsider is sent depends on a project's work" with scenarios {
  set_time_limit(5m)
  two_worlds.run(with_server, worlds => {
    (ann, bo) = (sign_up("ann"), sign_up("bo"))
    (anns, bos) = (solo_office("ann", ann), solo_office("bo", bo))
    anns.set_roles("bo", ["checker"])
    expect ann.delete("{anns.path}/people/bo").status() == 204
    bos.set_roles("ann", ["checker"])

    secret = worlds.secretly(owner: ann, outsiders: [bo], () => {
      anns.add_sheets(["A"])
      change = ann.post("{anns.path}/changes", change_body(["A"]))
      expect anns.on_sheet(ann, "claim", "A").status() == 200
      expect anns.cut_off(["A"]).status() == 201
      change
    })

    try_each_step(anns, bo, secret.text_at("id"))
    bos.add_sheets(["A"])
    expect bos.remove_sheet("A").status() == 204
    bos.add_sheets(["A"])
    change = bos.submit(["A"])
    for verb in ["claim", "release"] { expect bos.on_sheet(bo, verb, "A").status() == 200 }
    expect bos.cut_off(["A"]).status() == 201 and bos.lift().status() == 204
    bos.draft(bo, "A")
    expect bos.accept(ann, change, "A").status() == 200
    expect bos.issue(["A"]).status() == 201
  })
}

test "an outsider can't tell whether a project exists" with scenarios {
  set_time_limit(5m)
  two_worlds.run(with_server, worlds => {
    (ann, bo) = (sign_up("ann"), sign_up("bo"))
    bos = solo_office("bo", bo)
    secret = worlds.secretly(owner: ann, outsiders: [bo, anonymous()], () => {
      ann.post("/projects", `{"name":"Clinic"}`)
    })

    anns = Office { ..bos, path: "/projects/{secret.text_at("id")}" }
    try_each_step(anns, bo, "door")
  })
}
