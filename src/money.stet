// Money, in the illustrator's one currency.

// A sum of any number of amounts.
pub type Total = Decimal(2)

// One fee or payment. A bill's total of these still has few enough digits for any JSON reader.
pub type Amount = Total where 0 <= it <= 10_000_000_000
