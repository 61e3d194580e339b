// Who may call. A manager enters the counts, and a reader is a screen or the contractor.
import settings
import server/auth
import server/config
import server/http

const reader_role = 0
pub const manager_role = 1

pub type Tokens { managers: config.Tokens, readers: config.Tokens }

pub fn tokens_from_env() -> Tokens {
  managers = config.tokens_from_env("MANAGER_TOKENS")
  readers = config.tokens_from_env("READER_TOKENS")
  if readers.overlaps(managers) {
    fail settings.invalid("READER_TOKENS", "has a token that's also in MANAGER_TOKENS")
  }

  Tokens { managers, readers }
}

pub fn Tokens.sign_in(self, request: http.SignInRequest) -> auth.SignIn<Text> {
  if auth.verify_token(request.bearer(), @managers) is some(proof) {
    return auth.by_proof(proof, manager_role)
  }

  auth.by_proof(auth.verify_token(request.bearer(), @readers), reader_role)
}
