// The numbers that are measured. They're exact decimals, so that 0.3 is never above a limit of 0.3.

pub type Thousandths = Decimal(3)

pub type Value = Thousandths
  where -1_000_000_000 <= it <= 1_000_000_000, "Enter a number between minus and plus a billion."

// The one way to show a figure, so that it reads the same in Danish and in English. A Dane would
// take 1.125 for over a thousand, so that's written as 1.1250.
pub fn written(value: Thousandths) -> Text {
  could_be_thousands = value.units % 10 != 0 and value.abs() >= 1
  if could_be_thousands { "{value}0" } else { value.text().without_trailing_zeros() }
}

expect written(1500) == "1500" and written(12.5) == "12.5" and written(0) == "0"
expect written(-0.125) == "-0.125" and written(-1.125) == "-1.1250" and written(1.12) == "1.12"
