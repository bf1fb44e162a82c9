fn order_from(pages: [Str]) -> List<Text> {
  server = BuildServer { api: web.Client { site: web.site("https://builds.example") } }
  with Http = web.FakeHttp { replies: pages.map(page => web.reply(200, page)) } {
    server.build_order()
  }
}

test "the order is the server's, across its pages" {
  pages: [Str] = [
    `{"builds":[{"id":"z","author":"ann"},{"id":"a"}],"next":"p2"}`,
    `{"builds":[],"next":"p3"}`,
    `{"builds":[{"id":"m"}],"next":null}`,
  ]
  expect order_from(pages) == ["z", "a", "m"]
}

test "a repeated build, a repeated page and an unusable id are refused" {
  last_page: Str =
    each(`{"builds":[{"id":"a"}]}`, `{"builds":[],"next":"p2"}`, `{"builds":[{"id":".."}]}`)
  pages: [Str] = [`{"builds":[{"id":"a"}],"next":"p2"}`, last_page, `{"builds":[]}`]
  expect order_from(pages) fails error.Error { .. }
}

test "an empty next doesn't end the list" {
  expect order_from([`{"builds":[{"id":"a"}],"next":""}`, `{"builds":[{"id":"b"}]}`]) == ["a", "b"]
}
