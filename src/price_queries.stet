// What each price takes in its query. Any other name is refused.
import error
import format
import url
import server/http { Request }
import ./marks { Mark }

pub const longest_delay = 365
pub type Delay = Int where 1 <= it <= longest_delay

pub data StandingQuery is http.Query { days: Delay = 1, mark: Mark? }
pub data ForecastQuery is http.Query { days: Delay = 1 }

const field_names<Q: http.Query>: List<Str> = format.names_of<Q, http.InQuery>()

// The library ignores a query's unknown names, so `?day=3` would get the price of one day.
pub fn refuse_other_names<Q: http.Query>(request: Request) {
  query = request.target().cut('?').1 else return
  for param in url.parse_query(query) {
    error.check(not param.name.is_empty(), "a value in the query has no name")
    if not field_names<Q>.has(param.name) {
      fail error.with_field(error.bad_request("it isn't a name that this price knows"), param.name)
    }
  }
}
