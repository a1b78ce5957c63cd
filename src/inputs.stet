// Inputs that many routes share.
import error
import format
import unicode
import url
import server/http
import server/owned

// Reads a list's `after` and `limit` from the query string.
pub type Paging = owned.Wanted<100>

// A space at either end can't be seen, and would split one supplier or position into two.
pub type Name = Text
  where 1 <= it.char_count() <= 100 and unicode.trim(it) == it,
    "must have 1 to 100 characters, with no space at either end"

// A name that's about to be stored for the first time. Those from before this rule may break it, so
// an input that refers to a stored name is a plain Name.
pub type NewName { pub readonly text: Name }
  claim is_legible(@text)

const unfit_name = "can't be blank, or have a line break, a tab or a control character"

fn NewName.from(take name: Name) -> NewName? {
  if is_legible(name) { NewName { text: name } } else { none }
}

// In a request, it's read as a Name and then checked.
pub NewName is StandIn {
  rejection = unfit_name
  fn stand_in(self) -> Name { @text }
  fn from_stand_in(take name: Name) -> NewName? { NewName.from(name) }
}

// A serial or a position is only new if its machine doesn't have it yet, so it's read as a Name and
// checked here. `is_stored` is only asked about one that's unfit.
pub fn check_new_name(field: Str, name: Name, is_stored: fn() -> Bool fails error.Error) {
  fit = NewName.from(name)
  if fit is none and not is_stored() { _ = error.check_field(field, fit, unfit_name) }
}

// The database's folded_name drops these.
const ignored: Str = "\u{ad}\u{200b}\u{200c}\u{200d}\u{200e}\u{200f}\u{2060}\u{feff}"

fn is_legible(name: Str) -> Bool {
  kinds = name.char_list().filter(c => not ignored.contains("{c}")).map(c => unicode.category(c))
  kinds.any(kind => kind is not :space_separator)
    and not kinds.any(kind => kind is :control | :line_separator | :paragraph_separator)
}

// Reads a query that may only have T's names. The library would ignore any other, so a misspelled
// filter would give the answer to another question.
pub fn exact_query<T: http.Query + http.Input>(request: http.Request, query: http.Later<T>) -> T {
  (_, sent) = request.target().cut('?')
  for parameter in url.parse_query(sent else "") {
    if not names_in<T>.has(parameter.name) {
      fail error.with_field(error.bad_request("isn't a parameter of this route"), parameter.name)
    }
  }

  query.read()
}

const names_in<T: http.Query>: List<Str> = format.names_of<T, http.InQuery>()
