// The code that an operator may require of anyone who joins.
import error
import settings { Secret }
import sha256
import server/http { Request }

// With no secret, anyone may join.
pub type JoinCode { secret: Secret? }

pub fn JoinCode.from_env() -> JoinCode {
  // `settings.secret` would take an empty value for an unset one, and let anyone join.
  value = Env.get("JOIN_CODE") else return JoinCode { secret: none }
  if value.exact_bytes().size < 16 {
    fail settings.invalid("JOIN_CODE", "must have at least 16 bytes, or be unset")
  }

  JoinCode { secret: Secret.of(value) }
}

pub fn JoinCode.check(self, request: Request) {
  secret = @secret else return
  sent = request.header_bytes("join-code") else List<u8>()
  if not sha256.constant_time_eq(secret.expose().exact_bytes(), sent) {
    fail error.forbidden("Joining needs this help desk's code.", code: "wrong_join_code")
  }
}
