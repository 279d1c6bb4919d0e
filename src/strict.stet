// The library ignores a query name or a body that a handler doesn't ask for. Whoever sent one
// expected it to narrow the request, so a handler calls these first to refuse it.
import error
import url
import server/http { Request }

// Fails with 400 if the query has a name that isn't one of these.
pub fn check_query(request: Request, names: [Str]) {
  (_, query) = request.target().cut('?')
  for param in url.parse_query(query else return) {
    error.check(names.has(param.name), "the query has a name that this route doesn't take")
  }
}

pub fn check_no_body(request: Request) {
  error.check(not request.has_body(), "this route doesn't take a body")
}
