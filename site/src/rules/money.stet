pub type Dollars = Decimal(2)

// What one order, and so one charge, can be for.
pub type Amount = Dollars where 0.01 <= it <= 999_999.99, "Enter an amount from 0.01 to 999999.99."

pub fn price(dollars: Dollars) -> Text {
  "${(dollars.units / 100).with_commas()}.{(dollars.units % 100).zero_pad(2)}"
}

expect price(0.0) == "$0.00"
expect price(49.05) == "$49.05"
expect price(1234.5) == "$1,234.50"
