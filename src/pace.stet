// Measures the speed, and works out how much to ask for while links last.

pub const max_retry_after = 10m
pub const max_lockout = 2m
const min_piece_bytes = 64 << 10

// Each transfer halves the weight of those before it, so the speed follows a line that changes.
pub type Meter { bytes: F64 = 0.0, seconds: F64 = 0.0 }

pub fn Meter.new() -> Meter { Meter {} }

// `elapsed` includes the wait for the response, which is most of the time for a small file.
pub fn Meter.record(edit self, bytes: Size, elapsed: Duration) {
  @bytes = @bytes / 2.0 + F64(bytes)
  @seconds = @seconds / 2.0 + max(elapsed, 1ms).float_seconds()
}

// An estimate of how much would arrive in that time, which is 0 until something has been measured.
fn Meter.bytes_in(self, time: Duration) -> Size {
  if @seconds == 0.0 { return 0 }
  (@bytes / @seconds * time.float_seconds()).to_int_clamped(0, 1 << 56)
}

// A batch is planned to take half of its links' life, which leaves room for the line to slow down.
pub fn Meter.batch_bytes(self, lifetime: Duration) -> Size { @bytes_in(lifetime / 2) }

// A piece is planned to take a fifth of its link's life, so one that starts while the link is fresh
// ends before it expires.
pub fn Meter.piece_bytes(self, lifetime: Duration) -> Size {
  max(@bytes_in(lifetime / 5), min_piece_bytes)
}

// A link isn't used for a new request in the last quarter of its life.
pub fn is_fresh(age: Duration, lifetime: Duration) -> Bool { age < lifetime * 3 / 4 }

// The pauses grow with the time that the catalog has been refusing calls, and one ends as that's
// up.
pub fn lockout_pause(elapsed: Duration) -> Duration {
  max(min(min(elapsed, 15s), max_lockout - elapsed), 1s)
}

// How many of the next pictures to ask links for: as many as fit in `budget`, and at least one.
pub fn batch_size(sizes: [Size], budget: Size) -> Size {
  require not sizes.is_empty()
  claim 1 <= result <= sizes.size
  claim result == 1 or sizes[..result].sum() <= budget
  claim result == sizes.size or sizes[..result + 1].sum() > budget

  var total = 0
  for count, size in sizes {
    if size > budget - total { return max(count, 1) }
    total += size
  }

  sizes.size
}
