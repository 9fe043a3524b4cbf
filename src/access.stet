// Who may do what. The operator lists the tokens of each role in a setting, and a handler names the
// role that it needs as its first parameter.
import server/auth
import server/config
import server/http { SignedIn }
import server/verbs

pub type Tokens { applications: config.Tokens }

pub fn Tokens.from_settings() -> Tokens {
  Tokens { applications: config.tokens_from_env("APPLICATION_TOKENS") }
}

pub fn Tokens.sign_in(self, request: http.SignInRequest) -> auth.SignIn<Text> {
  auth.by_token(request.bearer(), @applications)
}

// A caller who may report what people do.
pub check Application { pub caller: SignedIn<Text> }

pub Application is verbs.Caller<Text> {
  checks = ["application"]
  fn admit(take by: SignedIn<Text>, _given: (), edit _tx: verbs.NoDatabase) -> Application {
    Application { caller: by }
  }
}
