// The routes by which analysts define funnels. All analysts share them.
import error
import json { Json }
import server/http { Request, Response }
import server/verbs { Verbs }
import ./access { Analyst, Viewer }
import ./funnel { Funnel, Matcher }
import ./query
import ./state { database, State }

pub fn add_routes(edit router: http.Router<Text>) {
  router.read("GET /funnels", list)
  router.read("GET /funnels/:id", show)

  // allow(mass-assignment): an analyst sets every field of a funnel
  router.write("POST /funnels", add)

  // allow(mass-assignment): an analyst sets every field of a funnel
  router.write("PUT /funnels/:id", redefine)
  router.write("DELETE /funnels/:id", remove)
}

data Wanted is http.Query { cursor: Text = "" }
data Listed { id: Text, name: Text }
data Listing { funnels: List<Listed>, next: Text? }
Listing is Json { writes_null = true }

fn list(_: Viewer, request: Request, asked: http.Later<Wanted>) -> Listing {
  wanted = query.read_strictly(request, asked)
  database.read(request, state => {
    if wanted.cursor != "" and not is_cursor(state, wanted.cursor) {
      fail error.with_field(error.bad_request("isn't the `next` of any page"), "cursor")
    }

    page = state.funnels.all().page(wanted.cursor, 100, (id, row) => Listed { id, name: row.name })
    Listing { funnels: page.items, next: page.next }
  })
}

// The store checks a cursor, but gives the first page for a bad one, as it may for a real one after
// deletions. So this pages through a copy that starts with a row which any real cursor is past.
fn is_cursor(state: State, cursor: Str) -> Bool {
  var marked = copy state.funnels

  // allow(lost-edit): the copy is only for trying the cursor
  marked.put("", Funnel { name: "first", steps: [Matcher { event: "any" }], time_limit_seconds: 1 })
  not marked.all().page(cursor, 1, (id, _) => id == "").items.has(true)
}

// This isn't for viewers, since a filter may name someone, as by their email address.
fn show(_: Analyst, request: Request, id: Str) -> Funnel {
  error.found(database.read(request, state => state.funnels.get(id)))
}

fn add(analyst: Analyst, request: Request, funnel: Funnel) -> Response {
  database.write(request, analyst.caller, (state, tx) => {
    id = tx.new_id()
    state.funnels.insert(id, funnel)
    http.json(201, json.object().put("id", id).finish())
  })
}

fn redefine(analyst: Analyst, request: Request, id: Str, funnel: Funnel) -> Response {
  database.write(request, analyst.caller, (state, _) => {
    if not state.funnels.has(id) { fail error.not_found() }
    state.funnels.put(id, funnel)
    http.empty(204)
  })
}

fn remove(analyst: Analyst, request: Request, id: Str) -> Response {
  database.write(request, analyst.caller, (state, _) => {
    if not state.funnels.has(id) { fail error.not_found() }
    state.funnels.remove(id)
    http.empty(204)
  })
}
