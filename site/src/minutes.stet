// Rounds times to whole minutes in such a way that the parts still add up.

pub const ms_per_minute = 60_000

pub fn nearest_minute(ms: Size) -> Size { (ms + ms_per_minute / 2) / ms_per_minute }

pub data Minutes { driving: Size, charging: Size, stopping: Size }

pub fn Minutes.total(self) -> Int {
  claim result == @driving + @charging + @stopping

  @driving + @charging + @stopping
}

// Rounding each part by itself could lose or gain a minute, so charging takes up the difference.
pub fn rounded(driving_ms: Size, charging_ms: Size, stopping: Size) -> Minutes {
  spec exact_ms = driving_ms + charging_ms + stopping * 60_000
  claim -30_000 < result.total() * 60_000 - exact_ms <= 30_000
  claim -30_000 < result.driving * 60_000 - driving_ms <= 30_000
  claim -60_000 < result.charging * 60_000 - charging_ms < 60_000
  claim result.stopping == stopping

  driving = nearest_minute(driving_ms)
  Minutes { driving, charging: nearest_minute(driving_ms + charging_ms) - driving, stopping }
}

// Shares out `total` in proportion to the weights. It rounds the running total and not each share,
// so nothing is lost.
pub fn share_out(total: Size, weights: [Size]) -> List<Size> {
  require total == 0 or weights.sum() > 0
  claim result.size == weights.size
  claim result.sum() == total
  claim every i, share in result {
    is_fair_share(share, total, weights[i], max(weights.sum(), 1))
  }

  whole = max(weights.sum(), 1)
  var shares = List<Size>(), carry = whole / 2
  for at, weight in weights {
    invariant shares.size == at and 0 <= carry < whole
    invariant shares.sum() * whole + carry == total * weights[..at].sum() + whole / 2
    invariant every i in 0..at { is_fair_share(shares[i], total, weights[i], whole) }

    due = total * weight + carry
    shares.push(due / whole)
    carry = due % whole
  }

  shares
}

// The share is less than one away from its exact size, which is `total * weight / whole`.
pub spec fn is_fair_share(share: Int, total: Int, weight: Int, whole: Int) -> Bool {
  -whole < share * whole - total * weight < whole
}

// A fair share of some rounded minutes is off by less than a minute, plus what that rounding was
// off by. Times are multiplied by `scale`, so that they needn't be whole milliseconds.
pub proof fn share_is_close(
  share: Int,
  total: Int,
  weight: Int,
  whole: Int,
  rate: Int,
  scale: Int,
  error: Int,
) {
  require 0 <= weight <= whole
    and whole > 0
    and scale > 0
    and is_fair_share(share, total, weight, whole)
  require -error <= total * scale - whole * rate <= error
  claim -(scale + error) < share * scale - weight * rate < scale + error

  spec (off, total_off) = (share * whole - total * weight, total * scale - whole * rate)
  prove -whole * scale < off * scale < whole * scale
  prove -error * whole <= total_off * weight <= error * whole
}
