// What the commands print about erasures. None of it has a key or a value in it.
import time
import ./entries { Erasure }
import ./policy { Policy }

fn time_text(seconds: Int) -> Text { time.Timestamp.of(Moment.from_seconds(seconds)).text() }

pub fn acknowledgment(promise: Policy, erasure: Erasure?) -> Text {
  begun = erasure else return "no such record"
  "erasure {begun.number} is due by {time_text(promise.deadline(begun.requested))}"
}
