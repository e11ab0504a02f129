// What several routes read from a query string, and refusing any name that a route doesn't take,
// which the library would skip.
import error
import format
import url
import uuid { Uuid }
import server/http
import server/owned

// Reads a list's `after` and `limit` from the query string.
pub type Paging = owned.Wanted<200>

// Narrows a list to one couple. It's their joint file's id, so an own file's matches nothing.
pub data ByJointFile { file_id: Uuid? = none }
pub ByJointFile is http.Query

pub data Empty {}
pub Empty is http.Query

// An input that fails unless each name in the query is a field of A or B. Every handler takes one
// ahead of its other inputs, so that a misspelt name is reported as that, and not as a missing one.
pub type OnlyNames<A, B = Empty> {}
pub type NoQuery = OnlyNames<Empty>

const names_of<T: http.Query>: List<Str> = format.names_of<T, http.InQuery>()

pub OnlyNames<A: http.Query, B: http.Query> is http.Input {
  source = :query
  fn read(request: http.Request, _name: Str) -> OnlyNames<A, B> {
    check_names(request, names_of<A> + names_of<B>)
    OnlyNames {}
  }
}

pub fn check_names(request: http.Request, taken: [Str]) {
  (_, query) = request.target().cut('?')
  for param in url.parse_query(query else "") {
    if not taken.has(param.name) {
      unknown = error.bad_request("isn't a name that this route takes", code: "unknown_name")
      fail error.with_field(unknown, param.name)
    }
  }
}
