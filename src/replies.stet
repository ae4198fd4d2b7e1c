// Words the server's replies.
import ./refusal { Refusal }

pub fn refused(refusal: Refusal) -> Text { "err {refusal.name} {refusal.message}" }

pub fn listing(lines: [Text]) -> Text {
  var reply = "ok lines={lines.size}"
  for line in lines { reply.add("\n{line}") }
  reply
}
