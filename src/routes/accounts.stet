// Signing up, logging in and out, and changing a password. Accounts are never deleted, since
// drawings record who worked on them.
import error
import settings
import server/account
import server/http { Anyone, NoLimit, Request, Response, SignedIn }
import server/members
import server/verbs { Verbs }
import /src/join_key { JoinKey }
import /src/state { database }

pub fn add_routes(edit router: http.Router<Text>) {
  router.write("POST /logout", log_out)

  // These hash a password, so they get a longer time limit.
  router.with(members.slow, group => {
    group.write("POST /join", join)
    group.write("POST /login", log_in)
    group.write("POST /password", change_password)
  })
}

// server/members limits these two itself.
fn join(_: Anyone<NoLimit>, request: Request) -> Response {
  claim before members.sign_up_and_log_in(_, _, _, _) { JoinKey.check returned _ }

  settings.Given<JoinKey>.get().check(request)
  members.sign_up_and_log_in(request, members.login_in(request, "name"), database, (_, member) => {
    // Managers add people by name, and this server sends no mail to confirm whose an address is.
    error.check(not member.unconfirmed, "a name can't be an email address", code: "bad_name")
    member.to_member().to_response()
  })
}

fn log_in(_: Anyone<NoLimit>, request: Request) -> Response {
  members.log_in_by_name(request, database)
}

fn log_out(caller: SignedIn<Text>, request: Request) -> Response {
  members.log_out(request, caller, database)
}

// This ends all of the account's sessions, and the reply has a new one's token.
fn change_password(caller: SignedIn<Text>, request: Request) -> Response {
  old_password = account.password_in(request, "old_password")
  new_password = account.password_in(request, "new_password")
  members.new_password(request, caller, old_password, new_password, database, (_, member) => {
    member.to_response()
  })
}
