// The promise that a store was created with, and the time that it allows an erasure at each level.
// Level 0 is the log. A marker ends when it's merged into the bottom level, which so needs no
// allowance.

// Seconds since 1970. The range holds every time that the clock can give.
pub type Instant = Int where -1_000_000_000_000 <= it <= 1_000_000_000_000

pub fn now() -> Instant { Clock.now().seconds() }

pub const hour = 3600
pub const day = 86_400

// A century at most, which keeps every deadline a date that can be printed.
pub type Days = Int where 1 <= it <= 36_500
pub type Hours = Int where 0 <= it <= 876_000
pub type Depth = Int where 2 <= it <= 8
pub type Fanout = Int where 2 <= it <= 32
pub type FileSize = Int where 1 <= it <= 1 << 27

pub data Policy {
  days: Days,
  margin_hours: Hours,  // how long before the deadline the last allowance ends
  depth: Depth,         // the number of the bottom level
  fanout: Fanout,
  file_size: FileSize,
}

pub fn Policy.deadline(self, requested: Instant) -> Int {
  claim result == requested + @days * 24 * 60 * 60

  requested + @days * day
}

// The margin that the store really has, and so the most hours that may pass between maintenance
// runs. One that's longer than the promise would let an erasure begin and expire between two runs.
pub fn Policy.margin(self) -> Hours { min(@margin_hours, @days * 24) }

// A run that meets no fault finishes each erasure that's within `margin_hours` of its deadline. So
// if one run leaves an erasure open, or comes before it begins, the next one is still in time.
pub proof fn next_run_is_in_time(promise: Policy, requested: Instant, run: Instant, next: Instant) {
  require run <= requested or run < requested + promise.days * 86_400 - promise.margin_hours * 3600
  require next - run <= promise.margin() * 3600
  claim next <= promise.deadline(requested)
}

// Whether less than the margin is left for a request, so that the next run may be too late for it.
pub fn Policy.is_short_of_time(self, received: Instant, now: Instant) -> Bool {
  // Otherwise a run that's up to a margin from now still comes by the request's deadline.
  claim result == (now + min(@margin_hours, @days * 24) * 3600 > received + @days * 86_400)

  @deadline(received) - now < @margin() * hour
}

// The seconds that an erasure may spend in all the levels above this one. Each level's allowance is
// twice the one above, since deeper merges cost more, and so gain more from waiting for company.
pub fn Policy.allowed_above(self, level: Int) -> Int {
  require 0 <= level <= @depth

  total = max(@days * day - @margin_hours * hour, 0)
  total * ((1 << level) - 1) / ((1 << @depth) - 1)
}

// The allowances of this level and those above it. The first gets one share of the time before the
// margin, and each next one twice as many.
pub spec fn Policy.allowances_through(self, level: Int) -> Int {
  claim if 0 <= level < @depth { 0 <= result <= max(@days * 86_400 - @margin_hours * 3600, 0) }

  if not (0 <= level < @depth) { return 0 }
  max(@days * 86_400 - @margin_hours * 3600, 0) * ((2 << level) - 1) / ((1 << @depth) - 1)
}

// The time by which an erasure's marker has to leave this level.
pub fn Policy.leave_by(self, level: Int, requested: Instant) -> Int {
  require 0 <= level < @depth

  // Wherever a marker is, it's overdue for the whole margin before its deadline, or from the start.
  claim requested <= result <= max(requested + @days * 86_400 - @margin_hours * 3600, requested)
  claim result == requested + @allowances_through(level)

  requested + @allowed_above(level + 1)
}

// The bytes that a level above the bottom may hold before it's merged down to make room.
pub fn Policy.capacity(self, level: Int) -> Int {
  require 0 <= level < @depth

  @file_size * @fanout.pow(level)
}
