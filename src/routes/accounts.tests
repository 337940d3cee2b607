import tasks
import server/scenarios { TestClient, anonymous, as_user, checkpoint, kill, start, wait }
import /src/office { refusal, send_login, send_passwords, sign_up, with_server }

with scenarios

fn is_signed_in(person: TestClient) -> Bool {
  status = person.get("/projects").status()
  expect status is 200 | 401
  status == 200
}

// The library doesn't find an unconfirmed address by name, so no manager could add such an account.
test "an account can't be named by an email address" {
  with_server(() => {
    expect send_login("/join", "ann@example.com", "a long password").status() == 400
  })
}

test "the health check needs no token" {
  with_server(() => { expect anonymous().get("/healthz").status() == 200 })
}

test "logging out ends just that session for good, and setting the same password ends the rest" {
  with_server(() => {
    first = sign_up("dee")
    second = as_user("dee").with_login(send_login("/login", "dee"))
    expect first.post("/logout", "").status() == 204
    kill()
    start([])
    expect not is_signed_in(first) and is_signed_in(second)

    renewed = as_user("dee").with_login(send_passwords(second, "dee password", "dee password"))
    expect not is_signed_in(second) and is_signed_in(renewed)
  })
}

test "changing a password shuts out whoever stole it, and nobody else" {
  with_server(() => {
    (ann, bo) = (sign_up("ann"), sign_up("bo"))
    thief = as_user("thief").with_login(send_login("/login", "ann", "ann password"))
    changed = send_passwords(ann, "ann password", "a fresh secret")
    expect changed.status() == 200

    expect [ann, thief, bo, as_user("ann").with_login(changed)].map(is_signed_in)
      == [false, false, true, true]
    expect send_login("/login", "ann", "ann password").status() == 401
    expect send_login("/login", "ann", "a fresh secret").status() == 200
  })
}

test "a new password is refused just as it would be in joining, and that changes nothing" {
  with_server(() => {
    ann = sign_up("ann")
    password = each(Text(""), "seven 7", "password", "x".repeat(4_097))
    (changed, joined) =
      (send_passwords(ann, "ann password", password), send_login("/join", "bo", password))
    expect changed.status() == 400 and changed.body == joined.body
    expect is_signed_in(ann) and send_login("/login", "ann", "ann password").status() == 200
  })
}

test "a password can't be changed without the old one" {
  with_server(() => {
    ann = sign_up("ann")
    for body in [
      `{"new_password":"a fresh secret"}`,
      `{"old_password":null,"new_password":"a fresh secret"}`,
    ] {
      expect ann.post("/password", body).status() == 400
    }

    for wrong in ["", "a fresh secret"] {
      refused = send_passwords(ann, wrong, "a fresh secret")
      expect refusal(refused) == (403, "bad_password")
    }

    expect is_signed_in(ann) and send_login("/login", "ann", "a fresh secret").status() == 401
  })
}

test "changing a password takes no join key, and logs neither password" {
  with_server(() => {
    ann = sign_up("ann")
    start(["JOIN_KEY=a-long-office-secret"])
    since = checkpoint()
    expect send_passwords(ann, "ann password", "a fresh secret").status() == 200
    expect not since.was_logged("ann password") and not since.was_logged("a fresh secret")
  })
}

test "a login that races a change of password leaves no token that works" {
  with_server(() => {
    ann = sign_up("ann")
    (changed, stolen) = simulate(
      only: [],
      () => tasks.all(
        () => send_passwords(ann, "ann password", "a fresh secret"),
        () => send_login("/login", "ann", "ann password"),
      ),
    )

    expect changed.status() == 200
    expect stolen.status() == 401 or not is_signed_in(as_user("thief").with_login(stolen))
  })
}

test "of two changes of a password that race, just one is made" {
  with_server(() => {
    people = [
      sign_up("ann"),
      as_user("thief").with_login(send_login("/login", "ann", "ann password")),
    ]
    replies = simulate(only: [], () => {
      tasks.map_index(2, i => send_passwords(people[i], "ann password", "fresh secret {i}"))
    })

    expect replies.count(reply => reply.status() == 200) == 1
    for i, reply in replies {
      expect (send_login("/login", "ann", "fresh secret {i}").status() == 200)
        == (reply.status() == 200)
    }
  })
}

test "whatever fails, a password and its tokens are replaced together or not at all" {
  with_server(() => {
    ann = sign_up("ann")
    changed = simulate(() => send_passwords(ann, "ann password", "a fresh secret"))

    is_unchanged = is_signed_in(ann)
    expect not (is_unchanged and changed.end is :status(200))
    expect ["ann password", "a fresh secret"].map(
      password => send_login("/login", "ann", password).status()
    ) == if is_unchanged { [200, 401] } else { [401, 200] }
  })
}

test "a session ends 30 days after it began, however much it's used" {
  with_server(() => {
    ann = sign_up("ann")
    for _ in 0..3 {
      wait(239h)
      expect is_signed_in(ann)
    }

    wait(2h + 59m)
    expect is_signed_in(ann)
    wait(2m)
    expect not is_signed_in(ann)
  })
}

test "an account has up to 20 sessions, and another login ends the one that was least recently used" {
  with_server(() => {
    var sessions: List<TestClient> = [sign_up("ann")]
    for n in 1..=20 {
      wait(1h)
      if n == 20 { expect is_signed_in(sessions[0]) }
      sessions.push(as_user("ann").with_login(send_login("/login", "ann", "ann password")))
    }

    for n, session in sessions { expect (n, is_signed_in(session)) == (n, n != 1) }
  })
}
