// The library ignores a query name that no input takes, so a misspelt filter would get the answer
// to another question.
import error
import url
import server/http

pub fn check_names(request: http.Request, taken: [Str]) {
  query = request.target().cut('?').1 else return
  for param in url.parse_query(query) {
    if taken.has(param.name) { continue }
    if param.name.is_empty() { fail error.bad_request("A value in the query has no name.") }
    fail error.with_field(error.bad_request("isn't a name that this route takes"), param.name)
  }
}
