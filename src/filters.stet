// A list whose filter is lost would have everyone's items, so such a request is refused.
//
// The library ignores a name that it doesn't know, and takes an empty value as left out. So a route
// with filters calls `refuse_others`, and its record of them says `null_is_none = false`.
import error
import url
import server/http

// Fails with 400 if the query has a parameter that's neither one of `own` nor for paging.
pub fn refuse_others(request: http.Request, own: [Str]) {
  (_, query) = request.target().cut('?')
  for parameter in url.parse_query(query else "") {
    if not own.has(parameter.name) and parameter.name is not "after" | "limit" {
      fail error.with_field(error.bad_request("this route has no such parameter"), parameter.name)
    }
  }
}
