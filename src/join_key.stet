// The key that joining takes, if the server was started with one.
import error
import settings
import sha256
import server/http { Request }

// Only its hash is kept, so the key can't end up in a log.
pub type JoinKey { hash: [u8; 32]? }

pub fn from_environment() -> JoinKey {
  // `settings.secret` would take an empty value for a missing one, and so let everyone join.
  key = Env.get("JOIN_KEY") else return JoinKey { hash: none }
  if key.char_count() < 16 {
    fail settings.invalid("JOIN_KEY", "must have at least 16 characters")
  }

  JoinKey { hash: sha256.sha256(key) }
}

pub fn JoinKey.check(self, request: Request) {
  // With a key, it only passes a request whose header has the same hash.
  claim if succeeds and @hash is some(hash) {
    any Request.header_bytes(_, _) returned sent {
      sent is some(bytes) and sha256.sha256(bytes)[..] == hash[..]
    }
  }

  hash = @hash else return

  // The library refuses a header that's sent twice.
  sent = request.header_bytes("join-key") catch error.Error { status: 400, .. } { none }
  if sent is not some(bytes) or not sha256.constant_time_eq(sha256.sha256(bytes), hash) {
    fail error.forbidden(
      "joining takes this server's key, in a join-key header",
      code: "bad_join_key",
    )
  }
}
