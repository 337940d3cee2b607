import server/scenarios { TestClient, anonymous, checkpoint, run_command, start }
import ./main
import ./office { refusal, send_login, sign_up, with_server }

with scenarios

const key = "a-long-office-secret"

fn holding(sent: Str) -> TestClient { anonymous().with_header("join-key", sent) }

test "with JOIN_KEY set, only that key makes an account, and no refusal shows if a name is taken" {
  with_server(() => {
    _ = sign_up("ann")
    since = checkpoint()
    start(["JOIN_KEY={key}"])

    wrong_keys: List<Text> = ["", "wrong", key[..key.size - 1], "{key}x", key.upper_ascii()]
    strangers = [anonymous(), holding("one").with_header("join-key", "two")]
    for stranger in wrong_keys.map(wrong => holding(wrong)) + strangers {
      refused = send_login("/join", "eve", client: stranger)
      expect refusal(refused) == (403, "bad_join_key")
      expect send_login("/join", "ann", client: stranger).body == refused.body
      expect stranger.post("/join", "not JSON").body == refused.body
    }

    expect send_login("/login", "eve").status() == 401
    expect send_login("/join", "eve", client: holding(key)).status() == 200
    expect send_login("/join", "ann", client: holding(key)).status() == 409
    for name in ["ann", "eve"] { expect send_login("/login", name).status() == 200 }
    expect not since.was_logged(key)
  })
}

test "once a key is set, newcomers need it, and those who had joined still log in" {
  with_server(() => {
    _ = sign_up("ann")
    start(["JOIN_KEY={key}"])
    for stranger in [anonymous(), holding("a-wrong-office-secret")] {
      for name in ["eve", "ann"] {
        expect refusal(send_login("/join", name, client: stranger)) == (403, "bad_join_key")
      }
    }

    expect send_login("/join", "eve", client: holding(key)).status() == 200
    expect send_login("/login", "ann").status() == 200
  })
}

test "without JOIN_KEY, the header is ignored" {
  with_server(() => {
    expect send_login("/join", "eve", client: holding("anything")).status() == 200
  })
}

test "a key of 16 characters is enough" {
  enough = each("k", "é").repeat(16)
  with_server(() => {
    start(["JOIN_KEY={enough}"])
    expect send_login("/join", "eve", client: holding(enough)).status() == 200
  })
}

// test/join_key.stet has the empty one.
test "with a shorter key, the server says so and doesn't start" {
  short = each("k", "é").repeat(each(1, 15))
  scenarios.run(main.main, autostart: false, settings: ["JOIN_KEY={short}"], () => {
    ended = run_command("")
    expect ended.exit_code == 2
    expect ended.stderr.contains("JOIN_KEY: must have at least 16 characters")
  })
}
