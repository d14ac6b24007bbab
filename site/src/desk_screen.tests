import test_server { TestRequest, TestResponse }
import test_tabs { css, open_tab }

// A scene can't reach the limits on a request, so this replies as the built server does at them.
type StoppedServer { status: Int, message: Text, answers: Bool = false }

const answered = """
  \{"terms": [], "can_compare": true, "entry": \{"auditor_id": "1", "auditor": "Ann", "number": 1,
  "asked_at": "2027-03-01T09:00:00Z", "month": "2027-01", "lines": "Cutting", "grades": "Grade 4",
  "head_count": 2, "total": 25000}}
  """

StoppedServer is Server {
  fn handle(edit self, request: TestRequest) -> TestResponse? {
    body = match request.path {
      "/_calls/account/me" => `{"id": "1", "name": "Ann", "role": "auditor"}`
      "/_calls/desk/months" => `["2027-01"]`
      "/_calls/desk/headcount" => `{"grades": [4], "rows": [{"line": "Cutting", "counts": [2]}]}`
      "/_calls/history/list" => "[]"
      "/_calls/history/details" => answered
      "/_calls/desk/ask" if @answers => `{"number": 1, "is_repeat": false}`
      "/_calls/desk/ask" | "/_calls/comparisons/ask" =>
        return json_reply(@status, "\{\"kind\": \"invalid\", \"message\": \"{@message}\"}")
      else => return none
    }

    json_reply(200, body)
  }
}

pub fn json_reply(status: Int, body: Text) -> TestResponse {
  TestResponse { status, body, headers: [("content-type", "application/json")] }
}

test "an auditor is told plainly if the server stops their question"
    with test_tabs, Server = StoppedServer { status: 0, message: "" } {
  (Server.status, Server.message) = each(
    (400, too_hard().message),
    (413, "this needs more than a request's memory limit of 268435456 bytes: nothing was saved"),
    (422, "this needs more CPU time than a request's limit of 10000 ms: nothing was saved"),
  )
  tab = open_tab("/ask/2027-01")
  tab.click("Cutting")
  tab.click("Ask for their total")
  expect tab.is_visible(
    "The desk couldn't test this question against your earlier answers. Nothing was told or saved."
  )
  expect tab.count(css(".answer")) == 0
}

test "an auditor is told plainly if the server stops their comparison"
    with test_tabs, Server = StoppedServer { status: 0, message: "", answers: true } {
  (Server.status, Server.message) = each((400, too_hard().message), (422, "over a limit"))
  tab = open_tab("/ask/2027-01")
  for button in ["Cutting", "Ask for their total", "Compare with the month before"] {
    tab.click(button)
  }

  expect tab.has_text(css(".comparison"), too_hard().message) and tab.count(css(".months")) == 0
}
