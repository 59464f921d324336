// Today's rules don't let a team shrink after a reply, so a fake server sends what old data gives.
import test_server { TestRequest, TestResponse, event_stream }
import test_tabs { css, open_tab }

type OldData {}

// Five replied, and an earlier release then took two of them off the team.
OldData is Server {
  fn handle(edit self, request: TestRequest) -> TestResponse? {
    body = match request.path.replace("/_calls/", "") {
      "account/my_name" => `"Dana"`
      "account/is_director" => "true"
      "check_in/mine" => `{"week": 2983, "questions": []}`
      "closing/open_week" => """
        \{"week": 2983, "projects": [\{
          "project_id": "atlas", "name": "Atlas", "lead_name": "Lena", "is_declared": false,
          "reply_count": 5, "team_size": 3, "has_waiting_change": false
        }]}
        """
      else => return event_stream()
    }

    TestResponse { status: 200, body, headers: [("content-type", "application/json")] }
  }
}

test "the turnout still adds up if an earlier release took off someone who had replied"
    with test_tabs, Server = OldData {} {
  tab = open_tab("/week")
  expect tab.texts(css(".meter")) == ["5 of 5"]
  expect tab.count(css(".seeds i")) == 5
  expect tab.texts(css(".stats dd")) == ["0 of 1", "1 of 1", "5 of 5"]
}
