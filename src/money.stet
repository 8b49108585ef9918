// Money, in the illustrator's one currency.

// A sum of any number of amounts.
pub type Total = Decimal(2)

// One fee or payment. A bill's total of these still has few enough digits for any JSON reader.
pub type Amount = Total where 0 <= it <= 10_000_000_000

pub type Percent = Int where 0 <= it <= 100

// Rounded to the nearest cent, and half a cent goes up.
pub fn share(amount: Amount, percent: Percent) -> Amount {
  claim -50 < result.units * 100 - amount.units * percent <= 50
  claim result <= amount

  Total.units((amount.units * percent + 50) / 100)
}

test share {
  1000, 25  => 250
  0.01, 49  => 0
  0.01, 50  => 0.01
  99.99, 33 => 33
}

// Shares `total` in proportion to `weights`. It's each running total that's rounded, as in `share`,
// so no cent is lost.
pub fn apportion(total: Amount, weights: [Amount]) -> List<Amount> {
  require weights.sum() > 0
  claim result.size == weights.size and result.sum() == total

  // No share is a cent or more from its exact proportion.
  claim every at, part in result {
    (part.units * weights.sum().units - total.units * weights[at].units).abs() < weights.sum().units
  }

  all = weights.sum()
  var shares = List<Amount>(), weighed: Total = 0, shared: Total = 0
  for at, weight in weights {
    // The running total is right to half a cent, so it ends at exactly `total`.
    invariant weighed == weights[..at].sum() and shared == shares.sum()
    invariant -all.units < 2 * (shared.units * all.units - total.units * weighed.units) <= all.units

    weighed += weight
    running = total.mul_div_decimal(weighed, all, :half_up) else panic("it's at most `total`")
    shares.push(running - shared)
    shared = running
  }

  shares
}

test apportion {
  200, [200, 200, 200]                             => [66.67, 66.66, 66.67]
  0.01, [1, 1]                                     => [0.01, 0]
  1, [0, 3, 0]                                     => [0, 1, 0]
  10_000_000_000, [10_000_000_000, 10_000_000_000] => [5_000_000_000, 5_000_000_000]
}
