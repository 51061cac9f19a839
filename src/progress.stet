// How far each request has got. The manifest says which of its erasures have had their receipts, so
// harm to the receipts can only leave a request unproven.
import ./manifest { Manifest }
import ./policy { Instant, Policy }
import ./receipts { Receipt }
import ./requests { Request, covers }
import ./tree { Marker }

// One that's done has the times of its earliest and latest receipts.
pub type State = open | late | done(earliest: Instant, latest: Instant) | unproven

pub data Progress { reference: Text, received: Instant, total: Size, gone: Size, state: State }

// The receipts that could be read are only needed for a request that has no open erasure.
pub fn of(state: Manifest, chosen: [Request], readable: [Receipt], now: Instant) -> List<Progress> {
  claim result.size == chosen.size and every at, request in chosen {
    result[at].reference == request.reference and result[at].received == request.received
  }

  // A request is only done if none of its erasures is open, and each has a receipt in those times.
  claim every at, request in chosen {
    if result[at].state is :done(earliest, latest) {
      (every marker: Marker {
        not (state.has_open(marker) and covers(request.spans, marker.erasure.number))
      })
        and every number: Size {
          not covers(request.spans, number) or any receipt in readable {
            receipt.erasure.number == number and earliest <= receipt.issued <= latest
          }
        }
    }
  }

  // While one is open, the request is late from its own deadline on.
  claim every at, request in chosen {
    every marker: Marker {
      if state.has_open(marker) and covers(request.spans, marker.erasure.number) {
        result[at].state
          == if now < request.received + state.policy.days * 86_400 {
            State.open
          } else {
            State.late
          }
      }
    }
  }

  if chosen.is_empty() { return [] }
  open = state.open_times()
  issued = Map.of(readable, receipt => (receipt.erasure.number, receipt.issued))
  chosen.map(request => judge(state.policy, request, open, issued, now))
}

pub fn late(state: Manifest, now: Instant) -> List<Progress> {
  of(state, state.requests, [], now).filter(each => each.state is :late)
}

fn judge(
  promise: Policy,
  request: Request,
  open: [Instant?],
  issued: Map<Size, Instant>,
  now: Instant,
) -> Progress {
  Request { reference, received, .. } = request
  numbers = request.numbers()
  gone = numbers.count(number => open[number] is none)
  state: State = if gone < numbers.size {
    if promise.deadline(received) <= now { :late } else { :open }
  } else if time_range(numbers, issued) is some((earliest, latest)) {
    :done(earliest, latest)
  } else {
    :unproven
  }

  Progress { reference, received, total: numbers.size, gone, state }
}

// The times of the earliest and the latest of these receipts, or none if any is lost.
fn time_range(numbers: [Size], issued: Map<Size, Instant>) -> (Instant, Instant)? {
  claim if result is some((earliest, latest)) {
    every number in numbers {
      issued.get(number) is some(each) and earliest <= each <= latest
    }
  }

  var times = List<Instant>()
  for number in numbers { times.push(try issued.get(number)) }
  (try times.min(), try times.max())
}
