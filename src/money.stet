// Money, in the illustrator's one currency.

// A sum of any number of amounts.
pub type Total = Decimal(2)

// One fee or payment. A bill's total of these still has few enough digits for any JSON reader.
pub type Amount = Total where 0 <= it <= 10_000_000_000

pub type Percent = Int where 0 <= it <= 100

// Rounded to the nearest cent, and half a cent goes up.
pub fn share(amount: Amount, percent: Percent) -> Amount {
  claim -50 < result.units * 100 - amount.units * percent <= 50
  claim result <= amount

  Total.units((amount.units * percent + 50) / 100)
}

test share {
  1000, 25  => 250
  0.01, 49  => 0
  0.01, 50  => 0.01
  99.99, 33 => 33
}
