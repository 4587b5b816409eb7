// A scene's devices always have the server's time, so this uses a fake server whose clock is off.
import json
import test_server { TestRequest, TestResponse, text_response }
import test_tabs { css, open_tab, wait }

data SkewedServer {
  now: Moment,
  clock_delay: Duration = 0s,
  clock_is_down_until: Moment = Moment.epoch(),
}

SkewedServer is test_server.Server {
  fn handle(self, request: TestRequest) -> TestResponse? {
    body: Text = match request.path {
      "/_calls/account/my_name" => `"Ann"`
      "/_calls/account/is_staff" => "false"
      "/_calls/clock/read" if Clock.now() >= @clock_is_down_until => json.encode(@now)
      "/_calls/board/get" => board_json(@now, @now + 4h)
      "/_calls/board/lead_is_shut_out" => "false"
      "/_calls/log/latest_note" => "null"
      else => return text_response(503, "")
    }

    reply = TestResponse { status: 200, body, headers: [("content-type", "application/json")] }
    if request.path == "/_calls/clock/read" { reply.after(@clock_delay) } else { reply }
  }
}

fn board_json(starts_at: Moment, reopens_at: Moment) -> Text {
  """
    \{"id": "1", "my_id": "ann", "lead_id": "lena", "team": [], "allowed": ["see"],
    "may_copy": false, "recordable_ids": [], "checklist": \{}, "revision": 0,
    "details": \{"name": "One directory", "first_department": "North", "second_department": "South",
    "starts_at": "{starts_at}", "reopens_at": "{reopens_at}"}}
    """
}

test "the countdown is right on a device whose clock is slow or fast" with test_tabs {
  with test_server.Server = SkewedServer { now: Clock.now() + each(1h, -1h) } {
    tab = open_tab("/changeovers/1")
    wait(5s)
    expect tab.texts(css(".countdown"))[0].starts_with("3:59:5")
  }
}

test "a device's wrong clock is corrected over a slow link too" with test_tabs {
  with test_server.Server = SkewedServer { now: Clock.now() + 1h, clock_delay: 12s } {
    tab = open_tab("/changeovers/1")
    wait(20s)
    expect tab.texts(css(".countdown"))[0].starts_with("3:59:")
  }
}

// The fake's clock stands still, so this looks before the page reads it for a second time.
test "the countdown is right soon after the server's clock can first be read" with test_tabs {
  (error, clock_delay, outage) = (each(1h, -1h), each(0s, 3s, 12s, 25s), each(0s, 10s))
  server = SkewedServer {
    now: Clock.now() + error,
    clock_delay,
    clock_is_down_until: Clock.now() + outage,
  }

  with test_server.Server = server {
    tab = open_tab("/changeovers/1")
    wait(outage + clock_delay + 10s)
    expect tab.texts(css(".countdown"))[0].starts_with("3:59:")
  }
}
