// Reads a query, and refuses a parameter that the route doesn't take. The server library would skip
// it, and the reply would then answer another question than the one that was asked.
import error
import format
import url
import server/http { Later, Request }

// The route takes just the fields of T.
pub fn read<T: http.Query + Owned + http.Input>(request: Request, wanted: Later<T>) -> T {
  names = format.names_of<T, http.InQuery>() catch _ { panic("a query is read into a record") }
  allow_only(request, names)
  wanted.read()
}

// For a route that takes no parameters.
pub fn refuse_any(request: Request) { allow_only(request, []) }

fn allow_only(request: Request, names: [Str]) {
  (_, sent) = request.target().cut('?')
  for parameter in url.parse_query(sent else "") {
    if not names.has(parameter.name) {
      failure = error.bad_request("isn't a parameter of this route", code: "unknown_parameter")
      fail error.with_field(failure, parameter.name)
    }
  }
}
