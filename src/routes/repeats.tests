// What a repeat of a write gets, above all once its sender has left one project and is in another.
import json
import server/scenarios { Call, Reply, TestClient, kill, served_routes, start, wait }
import /src/office {
  Office, change_body, markup_body, new_office, open_office, refusal, sign_up, with_server,
}
import /src/clinic { open_clinic, submit_as }

with scenarios

// Sends writes as one person, each with a key of its own, and remembers them.
type Sender { client: TestClient, keys: Text, sent: List<Sent> = [] }

data Sent { route: Text, call: Call, reply: Reply }

// `values` has one for each parameter of the route.
fn Sender.send(edit self, route: Str, values: [Text], body: Str = "") -> Reply {
  (method, pattern) = route.cut(' ')
  var parts = List<Text>(), used = 0
  for part in (pattern else panic("a route has a path")).split('/') {
    parts.push(if part.starts_with(":") { values[used] } else { part })
    if part.starts_with(":") { used += 1 }
  }

  keyed = @client.with_header("idempotency-key", "{@keys}-{@sent.size}")
  call = keyed.new_request(method, parts.join("/"), body)
  reply = call.send()
  expect reply.status() < 300
  @sent.push(Sent { route: route.cut('?').0, call, reply })
  reply
}

data Project { path: Text, anns_writes: List<Sent> }

// Ann makes a project, and sends every kind of write in it. She and Bo end up with every role.
fn work_in_new_project(ann: TestClient, bo: TestClient, name: Str) -> Project {
  var sender = Sender { client: ann, keys: name }
  project =
    sender.send("POST /projects", [], json.object().put("name", name).finish()).text_at("id")
  path: Text = "/projects/{project}"
  every_role = `{"roles":["manager","engineer","drafter","checker"]}`
  for person in ["ann", "bo", "cy"] {
    _ = sender.send("PUT /projects/:project/people/:name", [project, person], every_role)
  }

  _ = sender.send("DELETE /projects/:project/people/:name", [project, "cy"])
  _ = sender.send("POST /projects/:project/sheets", [project], `{"number":"A","title":"Plan"}`)
  _ = sender.send("POST /projects/:project/sheets", [project], `{"number":"B","title":"Slip"}`)
  _ = sender.send("DELETE /projects/:project/sheets/:number", [project, "B"])
  submit = "POST /projects/:project/changes"
  door = sender.send(submit, [project], change_body(["A"])).text_at("id")
  for verb in ["claim", "hand-in"] { expect bo.post("{path}/sheets/A/{verb}", "").status() == 200 }

  markup = "POST /projects/:project/changes/:id/markups/:sheet"
  _ = sender.send("{markup}/return", [project, door, "A"], `{"reason":"Wrong swing"}`)
  for verb in ["claim", "hand-in"] { expect bo.post("{path}/sheets/A/{verb}", "").status() == 200 }
  _ = sender.send("{markup}/accept?round=1", [project, door, "A"])
  _ = sender.send("POST /projects/:project/issues", [project], `{"sheets":["A"]}`)

  lamp = sender.send(submit, [project], change_body(["A"])).text_at("id")
  _ = sender.send("POST /projects/:project/sheets", [project], `{"number":"B","title":"Roof"}`)
  _ = sender.send("POST /projects/:project/changes/:id/markups", [project, lamp], markup_body("B"))
  _ = sender.send("POST /projects/:project/changes/:id/withdraw", [project, lamp])
  _ = sender.send(submit, [project], change_body(["A"]))
  _ = sender.send("POST /projects/:project/cut-off", [project], `{"sheets":["A"]}`)
  _ = sender.send("DELETE /projects/:project/cut-off", [project])
  _ = sender.send("POST /projects/:project/queue/claim", [project])
  for verb in ["release", "claim", "hand-in"] {
    _ = sender.send("POST /projects/:project/sheets/:number/{verb}", [project, "A"])
  }

  Project { path, anns_writes: sender.sent }
}

fn Project.expect_first_replies(self) {
  for sent in @anns_writes {
    again = sent.call.send()
    expect (sent.route, again.status(), again.body)
      == (sent.route, sent.reply.status(), sent.reply.body)
  }
}

fn Project.expect_no_replies(self) {
  for sent in @anns_writes {
    again = sent.call.send()
    expect (sent.route, refusal(again)) == (sent.route, (409, "already_done"))
    expect again.header("x-already-done") == "1"
  }
}

test "these tests send every write that a project has" {
  with_server(() => {
    (ann, bo, _) = (sign_up("ann"), sign_up("bo"), sign_up("cy"))
    project = work_in_new_project(ann, bo, "Clinic")
    for (method, pattern) in served_routes() {
      if method != "GET" and pattern.starts_with("/projects") {
        expect project.anns_writes.map(sent => sent.route).has("{method} {pattern}")
      }
    }
  })
}

type Departure = is_removed | leaves_as_manager | leaves_as_checker

test "leaving a project withholds all of its stored replies, and none of another's" {
  with_server(() => {
    (ann, bo, _) = (sign_up("ann"), sign_up("bo"), sign_up("cy"))
    (kept, left) = (work_in_new_project(ann, bo, "Clinic"), work_in_new_project(ann, bo, "School"))
    left.expect_first_replies()

    remover = match each(Departure.all) {
      :is_removed => bo
      :leaves_as_manager => ann
      :leaves_as_checker => {
        expect bo.put("{left.path}/people/ann", `{"roles":["checker"]}`).status() == 200
        ann
      }
    }

    expect remover.delete("{left.path}/people/ann").status() == 204
    if each(false, true) {
      kill()
      start([])
    }

    left.expect_no_replies()
    kept.expect_first_replies()
  })
}

test "a repeat of someone's own leaving still gets 204" {
  with_server(() => {
    (ann, bo, _) = (sign_up("ann"), sign_up("bo"), sign_up("cy"))
    project = work_in_new_project(ann, bo, "Clinic")
    leaving = ann.with_header("idempotency-key", "leave")
    for _ in 0..2 {
      expect leaving.delete("{project.path}/people/ANN").status() == 204
    }
  })
}

test "someone who is brought back gets their first replies again, and nothing is done twice" {
  with_server(() => {
    (ann, bo, _) = (sign_up("ann"), sign_up("bo"), sign_up("cy"))
    project = work_in_new_project(ann, bo, "Clinic")
    expect bo.delete("{project.path}/people/ann").status() == 204
    expect bo.put("{project.path}/people/ann", `{"roles":["checker"]}`).status() == 200
    project.expect_first_replies()
  })
}

test "someone who has left can't read a sheet again by repeating an old request" {
  with_server(() => {
    office = open_office()
    office.add_sheets(["A"])
    _ = office.submit(["A"])
    dan = office.drafter.with_header("idempotency-key", "claim")
    first = office.on_sheet(dan, "claim", "A")
    expect first.contains("Redraw A") and office.on_sheet(dan, "claim", "A").body == first.body

    expect office.manager.delete("{office.path}/people/dan").status() == 204
    expect refusal(office.on_sheet(dan, "claim", "A")) == (409, "already_done")
  })
}

test "a stranger who adds and removes someone doesn't spoil their retries" {
  with_server(() => {
    office = open_office()
    office.add_sheets(["A"])
    eve = office.engineer.with_header("idempotency-key", "k1")
    first = eve.post("{office.path}/changes", change_body(["A"]))

    mal = sign_up("mal")
    place = "{new_office(mal, "Trap").path}/people/eve"
    expect mal.put(place, `{"roles":["checker"]}`).status() == 200
    expect mal.delete(place).status() == 204

    again = eve.post("{office.path}/changes", change_body(["A"]))
    expect again.status() == 201 and again.body == first.body
    expect office.get("changes", office.engineer).int_at("changes.size") == 1
  })
}

test "a refusal doesn't use up a key, and a key that has been used fits no other round" {
  with_server(() => {
    clinic = open_clinic()
    sink = submit_as(clinic, "Sink", ["A-1"]).text_at("id")
    for round in 0..2 {
      clinic.draft(clinic.drafter, "A-1")
      expect clinic.send_back(clinic.checker, sink, "A-1", round).status() == 200
    }

    clinic.draft(clinic.drafter, "A-1")
    cy = clinic.checker.with_header("idempotency-key", "k1")
    expect refusal(clinic.accept(cy, sink, "A-1", round: 1)) == (409, "wrong_round")
    first = clinic.accept(cy, sink, "A-1", round: 2)
    again = clinic.accept(cy, sink, "A-1", round: 2)
    expect (first.status(), again.status()) == (200, 200) and again.body == first.body
    expect refusal(clinic.accept(cy, sink, "A-1", round: 3)) == (409, "key_reused")
    expect refusal(clinic.accept(clinic.checker, sink, "A-1", round: 2))
      == (409, "already_accepted")
  })
}

test "a key is kept for a day from its first use, and then the write is done again" {
  with_server(() => {
    office = open_office()
    office.add_sheets(["A"])
    keyed = Office { ..office, engineer: office.engineer.with_header("idempotency-key", "door") }
    first = keyed.submit(["A"])
    wait(23h + 59m)
    expect keyed.submit(["A"]) == first
    wait(2m)
    expect keyed.submit(["A"]) != first and office.stages("A") == ["pending", "pending"]
  })
}
