// A write never ignores what's sent with it. Few can be undone, so a caller who asks for an option
// that doesn't exist, such as a dry run, has to be refused.
import error
import server/http

// Every request goes through this. A write that has a query parameter gets 400, after any 401.
pub data NoQueryOnWrites {}

pub NoQueryOnWrites is http.Order<Text> {
  fn answer(self, edit arrived: http.Arrived<Text>, steps: http.OrderSteps<Text>) -> http.Response {
    arrived.require_path()
    route = arrived.require_route()
    if route.writes and has_parameter(arrived.request().target()) {
      arrived.require_caller()
      fail error.bad_request("A write takes no query parameters.")
    }

    arrived.run(steps, route)
  }
}

fn has_parameter(target: Str) -> Bool {
  (_, query) = target.cut('?')
  query is some(text) and text != ""
}

// A write that takes no body begins with this. An empty object asks for nothing, so it's allowed.
pub fn require_no_body(request: http.Request) {
  // If a handler took an `http.Body`, the tests that try every route would always make one up.
  body = request.any_sent().body()
  is_empty_object = body.trim().strip_prefix("\{")?.trim() == "}"
  if not body.is_empty() and not is_empty_object {
    fail error.bad_request("This request takes no body.")
  }
}
