import test_server { TestRequest, TestResponse }
import test_tabs { css, open_tab }
import ../../share/too_hard { too_hard }
import ./desk_screen { json_reply }

// A history that's too hard takes too long to build in a scene. This server gives the factory's
// total, and can't test the next part.
type StuckServer { status: Int = 400, has_asked: Bool = false }

const counts =
  `{"grades": [4], "rows": [{"line": "A", "counts": [2]}, {"line": "B", "counts": [2]}]}`

fn part_json(scope: Str, lines: Str, ruling: Str) -> Text {
  ticks: Text = "\{\"month\": \"2027-01\", \"lines\": {lines}, \"grades\": [4]}"
  "\{\"scope\": {scope}, \"ticks\": {ticks}, \"head_count\": 2, \"ruling\": {ruling}}"
}

StuckServer is Server {
  fn handle(edit self, request: TestRequest) -> TestResponse? {
    first = part_json(`"factory"`, `["A", "B"]`, `{"is_given": true, "number": 1}`)
    second = part_json(`{"line": "A"}`, `["A"]`, "null")
    body: Text = match request.path {
      "/_calls/account/me" => `{"id": "1", "name": "Ann", "role": "auditor"}`
      "/_calls/reports/read" if not @has_asked => "null"
      "/_calls/reports/read" => "\{\"counts\": {counts}, \"findings\": [\{\"part\": {first}, \"total\": 50000}, \{\"part\": {second}}]}"
      "/_calls/reports/ask_next" if not @has_asked => {
        @has_asked = true
        "true"
      }
      "/_calls/reports/preview" => return refusal(400, too_hard().message)
      "/_calls/reports/ask_next" =>
        return refusal(@status, if @status == 400 { too_hard().message } else { "over a limit" })
      else => return none
    }

    json_reply(200, body)
  }
}

fn refusal(status: Int, message: Str) -> TestResponse {
  json_reply(status, "\{\"kind\": \"invalid\", \"message\": \"{message}\"}")
}

test "a preview and a report that meet a question that's too hard say that they're unfinished"
    with test_tabs, Server = StuckServer {} {
  Server.status = each(400, 413, 422)
  tab = open_tab("/reports/2027-01/summary")
  expect tab.has_text(css(".preview"), "This preview is unfinished. The desk couldn't test")
  tab.click("Take the report")
  expect tab.is_visible(
    "This report is unfinished. The desk couldn't test its next question against your earlier answers. Whatever you were told is in your history."
  )
  expect tab.is_visible("50,000.00") and tab.is_visible("Not asked yet")
  expect tab.count(css(".refused")) == 0
}
