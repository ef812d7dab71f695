// A refused edit's way to the reply. The handler fails with `to_error`, which rolls its change
// back, and the server passes that to `show_error`.
import error
import json
import server/http
import ./model/refusal { Explanation }

// An error's own message may be logged, and so can't have people's text in it. Its sentence isn't
// logged, so the words go there.
pub fn to_error(explained: Explanation) -> error.Error {
  failure = error.new(explained.status, code: explained.code)
  error.with_sentence(failure, `{words}`, [("words", explained.words)])
}

// Any other failure gets the library's reply.
pub fn show_error(request: http.Request, failure: error.Error) -> http.Response {
  some((_, [("words", words)])) = failure.sentence() else return http.json_errors(request, failure)
  body = json.object().put("error", words).put("code", failure.client_code())
  http.json(failure.status, body.finish())
}
