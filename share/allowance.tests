const start = MonotonicTime.distant_past()

// Waits as long as it's told to, and then `lateness` more. Returns when the bytes were allowed.
fn Allowance.wait_to_spend(
  edit self,
  size: Size,
  now: MonotonicTime,
  lateness: Duration = 0s,
) -> MonotonicTime {
  :wait(delay) = @spend(size, now) else return now
  expect @spend(size, now + delay - 1us) is :wait(_)
  expect @spend(size, now + delay + lateness) is :allowed
  now + delay + lateness
}

test "it starts with nothing, and a year's pause saves up a tenth of a second" {
  var allowance = Allowance(1000, start)
  expect allowance.spend(50, start) == :wait(50ms)

  later = start + 24h * 365
  for _ in 0..2 { expect allowance.spend(50, later) is :allowed }
  expect allowance.spend(1, later) == :wait(1ms)
}

data Step { size: u32, pause_ms: u8 }

test "no stretch gets more than a tenth of a second's worth over the limit" (
  limit: Limit,
  steps: List<Step>,
) {
  var allowance = Allowance(limit, start), now = start, sent = List<(MonotonicTime, Int)>()
  for step in steps {
    size = piece_size(limit) - step.size % piece_size(limit)
    now = allowance.wait_to_spend(size, now + Int(step.pause_ms) * 1ms)
    sent.push((now, size))
    for first, (time, _) in sent {
      expect sent[first..].sum(later => later.1) <= limit * (now - time + 100ms).micros() / million
    }
  }
}

type Lateness = Int where 0 <= it < 50

test "a sender who wakes a little late loses no time" (limit: Limit, steps: List<(u32, Lateness)>) {
  var allowance = Allowance(limit, start), now = start, total = 0
  for (number, lateness) in steps {
    size = 1 + number % piece_size(limit)
    now = allowance.wait_to_spend(size, now, lateness * 1ms)
    total += size
  }

  expect now - start <= total * million / limit * 1us + 50ms
}
