// Reads a route's query. The library ignores a name that a route doesn't take, and so would answer
// a misspelt query as if that part weren't there.
import error
import format
import url
import server/http { Request }

// Fails with 400 if the query has a name that isn't one of T's fields, whatever else is wrong.
pub fn read_strictly<T: http.Query + Owned + http.Input>(
  request: Request,
  query: http.Later<T>,
) -> T {
  taken = format.names_of<T, http.InQuery>() catch _ { panic("a query is a record") }
  (_, written) = request.target().cut('?')
  for param in url.parse_query(written else "") {
    if not taken.has(param.name) {
      refusal = error.bad_request("isn't a name that this route takes", code: "unknown_name")
      fail error.with_field(refusal, param.name)
    }
  }

  query.read()
}
