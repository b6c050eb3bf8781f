// The numbers that are measured. They're exact decimals, so that 0.3 is never above a limit of 0.3.

pub type Thousandths = Decimal(3)

pub type Value = Thousandths
  where -1_000_000_000 <= it <= 1_000_000_000, "Enter a number between minus and plus a billion."
