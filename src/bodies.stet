// The library ignores a body that no handler asks for, and a caller would never know.
import json
import server/http

// A write that takes no body has this as a parameter, so one that says anything gets 400.
pub type NoBody = http.Body where says_nothing(it.bytes)

fn says_nothing(sent: [u8]) -> Bool {
  text = sent.utf8() else return false
  text.is_empty() or json.try_decode<Map<Text, Bool>>(text)?.size == 0
}
