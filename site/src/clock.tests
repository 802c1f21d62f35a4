// In a scene, the devices share the server's clock. So this gives the page a fake server instead,
// whose clock is set apart.
import test_server { TestRequest, TestResponse, text_response }
import test_tabs { css, open_tab, wait }

type OffsetServer { ahead: Duration }

OffsetServer is Server {
  fn handle(edit self, request: TestRequest) -> TestResponse? {
    match request.path {
      "/_calls/server_time/now" => json_reply("\"{Clock.now() + @ahead}\"")
      "/_calls/account/my_name" => json_reply(`"Bo"`)
      "/_calls/account/is_staff" => json_reply("false")
      else => none
    }
  }
}

fn json_reply(body: Str) -> TestResponse {
  TestResponse { ..text_response(200, body), headers: [("content-type", "application/json")] }
}

test "the page keeps the server's time, whether the device is behind or ahead"
    with test_tabs, Server = OffsetServer { ahead: 20m } {
  tab = open_tab("/account")
  wait(2500ms)
  expect tab.texts(css(".mission-clock")) == ["09:20:02 UTC"]

  Server.ahead = -2h
  wait(6s)
  expect tab.texts(css(".mission-clock")) == ["07:00:08 UTC"]
}
