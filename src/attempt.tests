// A 200 response with no stated length, whose body ended when its connection closed.
pub fn unsized(body: [u8]) -> web.SendResult {
  :response(web.Response { status: 200, body, maybe_truncated: true })
}

// An answer, for this check or another, in each of the ways that a service might lay it out.
pub fn each_answer(violations: List<Text>) -> Text {
  answer = json.object()
    .put("check", each("a", "b"))
    .put("took_ms", -1.5)
    .put("is_cached", true)
    .put("verdict", "failed")
    .put("violations", violations)
    .finish()
  each("", " \n", "\u{feff}") + each(answer, json.pretty(answer))
}

type ShortText = Text where it.size <= 20

test "an answer with no stated length is tried again, wherever it's cut off" (
  violation: ShortText,
) {
  body = each_answer([violation]).into_bytes()
  for size in 0..body.size {
    expect classify(unsized(body[..size]), "a") is :temporary_error
  }
}
