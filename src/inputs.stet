// Inputs that many routes share.
import error
import format
import unicode
import url
import server/http
import server/owned

// Reads a list's `after` and `limit` from the query string.
pub type Paging = owned.Wanted<100>

// A space at either end can't be seen, and would split one supplier or position into two.
pub type Name = Text
  where 1 <= it.char_count() <= 100 and unicode.trim(it) == it,
    "must have 1 to 100 characters, with no space at either end"

// Reads a query that may only have T's names. The library would ignore any other, so a misspelled
// filter would give the answer to another question.
pub fn exact_query<T: http.Query + http.Input>(request: http.Request, query: http.Later<T>) -> T {
  (_, sent) = request.target().cut('?')
  for parameter in url.parse_query(sent else "") {
    if not names_in<T>.has(parameter.name) {
      fail error.with_field(error.bad_request("isn't a parameter of this route"), parameter.name)
    }
  }

  query.read()
}

const names_in<T: http.Query>: List<Str> = format.names_of<T, http.InQuery>()
