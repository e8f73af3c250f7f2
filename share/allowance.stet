// Decides when one end of a connection may send more, under a limit.
import rate_limit { Decision }
import ./protocol { Limit }

// Credit is counted in millionths of a byte, so a microsecond earns `limit` of them exactly.
const million = 1_000_000

// The most that's sent at once, which is a twentieth of a second's worth.
pub fn piece_size(limit: Limit) -> Size { limit / 20 }

// A pause saves up two pieces, so that a sender who wakes late can catch up.
fn max_credit(limit: Limit) -> Int { 2 * piece_size(limit) * million }

data Spending { time: MonotonicTime, size: Size }

pub type Allowance {
  pub readonly limit: Limit,
  credit: Size = 0,
  updated: MonotonicTime,
  history: ProofOnly<List<Spending>> = proof_only([]),
}
  claim @credit <= max_credit(@limit)

  // No stretch of S seconds, from an earlier spending until now, has over limit × (S + 0.1) bytes.
  // That holds even if all the credit is spent at once.
  claim every first in 0..@history.size {
    million * @history[first..].sum(spending => spending.size) + @credit
      <= @limit * ((@updated - @history[first].time).micros() + 100_000)
  }

// It starts with nothing, or each new connection would bring a burst.
pub fn Allowance.new(limit: Limit, now: MonotonicTime) -> Allowance {
  claim result.credit == 0

  Allowance { limit, updated: now }
}

// Returns `:wait` if it's too soon to send that many bytes, and then counts nothing.
pub fn Allowance.spend(edit self, size: Size, now: MonotonicTime) -> Decision {
  require size <= piece_size(@limit)
  claim @updated == max(now, old @updated)
  claim @history
    == old @history + if result is :allowed { [Spending { time: @updated, size }] } else { [] }

  if now > @updated {
    earned = min(now - @updated, 1s).micros() * @limit
    @credit = min(@credit + earned, max_credit(@limit))
    @updated = now
  }

  lacking = size * million - @credit
  if lacking > 0 { return :wait(lacking.ceil_div(@limit) * 1us) }
  @credit -= size * million
  @history = proof_only(@history + [Spending { time: @updated, size }])
  :allowed
}
