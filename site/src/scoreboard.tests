// Scores that would take years to play up to come from a fake server. These run in Chromium.
import test_server { TestRequest, TestResponse, text_response }
import test_tabs { css, open_tab }

const shelf = """
  \{"today": "2027-03-01", "older": null, "cards": [\{
    "date": "2027-03-01", "difficulty": "medium", "solvers": 1, "status": "unplayed",
    "theme": \{"title": "Hats", "story": "", "lists": []\}
  \}]\}
  """

// Each board has a full page of rows, and more, in which every count is `number`.
type Boards { name: Text, number: Int }

fn Boards.rows(self, other_fields: Str) -> Text {
  rows = List.filled_by(300, id => """
    \{"id": "{id}", "name": "{@name}", "is_me": {id == 0}, "place": {@number},
      "hints": {@number}, "wrong_answers": {@number}, {other_fields}\}
    """)
  "[{rows.join(",")}]"
}

Boards is Server {
  fn handle(edit self, request: TestRequest) -> TestResponse? {
    body: Text = match request.path {
      "/_calls/account/my_name" => `"Ann"`
      "/_calls/account/is_staff" => "false"
      "/_calls/catalog/list" => shelf
      "/_calls/scores/for_puzzle" => @rows(`"at": "2027-03-02T09:00:00Z", "is_late": true`)
      "/_calls/scores/standings" => @rows("\"solved\": 30, \"streak\": {@number}")
      else => return none
    }

    TestResponse { ..text_response(200, body), headers: [("content-type", "application/json")] }
  }
}

test "from 320 pixels up, both boards show any row's numbers and its late mark whole"
    with test_tabs, Server = Boards { name: "", number: 0 } {
  set_time_limit(5m)
  (Server.name, Server.number) =
    each(("Al", 8), ("Christopher", 88), ("Ann Marie ".repeat(10), 888), ("W".repeat(100), 8888))
  tab = open_tab("/")
  for (address, last_cell) in [("/", "late"), ("/standings", "30")] {
    tab.visit(address)
    expect tab.is_visible(last_cell)
    for width in [320, 360, 390, 480, 481, 640, 641, 768, 769, 1280] {
      tab.resize(width, 800)
      expect not tab.overflows_horizontally(css("html, .scores, .scores td, .stats dd"))
    }
  }
}
