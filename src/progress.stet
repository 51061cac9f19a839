// How far each request has got.
import ./manifest { Manifest }
import ./policy { Instant, Policy }
import ./requests { Request }

pub type State = open | late

pub data Progress { reference: Text, received: Instant, total: Size, gone: Size, state: State }

pub fn of(state: Manifest, chosen: [Request], now: Instant) -> List<Progress> {
  open = state.open_times()
  chosen.map(request => judge(state.policy, request, open, now))
}

fn judge(promise: Policy, request: Request, open: [Instant?], now: Instant) -> Progress {
  numbers = request.numbers()
  gone = numbers.count(number => open[number] is none)
  state: State = if promise.deadline(request.received) <= now { :late } else { :open }
  Progress {
    reference: request.reference,
    received: request.received,
    total: numbers.size,
    gone,
    state,
  }
}
