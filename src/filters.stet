// A list whose filter is lost would have everyone's items, so such a request is refused.
//
// The library ignores a name that it doesn't know, and takes an empty value as left out. So a route
// with filters declares them in a record, and calls `refuse_others` with that record's type.
import error
import format { Coded }
import url
import server/http

// The parameters that the record T reads.
pub const names<T: http.Query>: List<Str> = format.names_of<T, http.InQuery>()

// The same, but it stops the build if T would take an empty filter as left out.
const filter_names<T: http.Query>: List<Str> = {
  if T.null_is_none {
    format.refuse("A record of filters has to say `null_is_none = false`, or an empty one is lost.")
  }

  names<T>
}

// Fails with 400 if the query has a parameter that isn't one of the filters in T, or in `also`, or
// for paging.
pub fn refuse_others<T: http.Query>(request: http.Request, also: [Str] = []) {
  (_, query) = request.target().cut('?')
  for parameter in url.parse_query(query else "") {
    name = parameter.name
    if not (filter_names<T>.has(name) or also.has(name) or name is "after" | "limit") {
      fail error.with_field(error.bad_request("this route has no such parameter"), name)
    }
  }
}
