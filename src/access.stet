// Who may do what. The operator lists the tokens of each role in a setting, and a handler names the
// role that it needs as its first parameter.
import error
import settings
import server/auth
import server/config
import server/http { SignedIn }
import server/verbs

// These aren't ranks. An application's token sits on many machines, so it can read nothing, and an
// analyst can't make up the events that they report on.
pub type Role = application | analyst | viewer

pub type Tokens { lists: List<(Role, config.Tokens)> }

pub fn Tokens.from_settings() -> Tokens {
  applications = config.tokens_from_env("APPLICATION_TOKENS")
  analysts = config.tokens_from_env("ANALYST_TOKENS")
  viewers = config.tokens_from_env("VIEWER_TOKENS")
  if analysts.overlaps(applications) {
    fail settings.invalid("ANALYST_TOKENS", "has a token that another role has too")
  }

  if viewers.overlaps(applications) or viewers.overlaps(analysts) {
    fail settings.invalid("VIEWER_TOKENS", "has a token that another role has too")
  }

  Tokens { lists: [(:application, applications), (:analyst, analysts), (:viewer, viewers)] }
}

// A caller's id starts with their role, so one name in two lists is two callers.
pub fn Tokens.sign_in(self, request: http.SignInRequest) -> auth.SignIn<Text> {
  for (role, tokens) in @lists {
    found = auth.verify_token(request.bearer(), tokens) else continue
    return auth.by_proof_lookup(found, proved => :found("{role.name}:{proved.id}", Int(role)))
  }

  :unknown
}

fn require_role(caller: SignedIn<Text>, allowed: [Role]) {
  if not allowed.any(role => Int(role) == caller.role) { fail error.forbidden() }
}

// A caller who may report what people do.
pub check Application { pub caller: SignedIn<Text> }

pub Application is verbs.Caller<Text> {
  checks = ["application"]
  fn admit(take by: SignedIn<Text>, _given: (), edit _tx: verbs.NoDatabase) -> Application {
    require_role(by, [:application])
    Application { caller: by }
  }
}

// A caller who may define funnels, and see all of their results.
pub check Analyst { pub caller: SignedIn<Text> }

pub Analyst is verbs.Caller<Text> {
  checks = ["analyst"]
  fn admit(take by: SignedIn<Text>, _given: (), edit _tx: verbs.NoDatabase) -> Analyst {
    require_role(by, [:analyst])
    Analyst { caller: by }
  }
}

// A caller who may see funnels' names and totals, as an analyst may too. A route that writes can't
// take one.
pub check Viewer { pub role: Role }

pub Viewer is verbs.Caller<Text> {
  checks = ["viewer"]
  may_write = false
  fn admit(take by: SignedIn<Text>, _given: (), edit _tx: verbs.NoDatabase) -> Viewer {
    require_role(by, [:viewer, :analyst])
    Viewer { role: if by.role == Int(Role.analyst) { :analyst } else { :viewer } }
  }
}
