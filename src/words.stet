// How numbers are written on the screen.

// Writes a count of tenths as a decimal.
pub fn tenths(amount: Int) -> Text {
  sign = if amount < 0 { "-" } else { "" }
  "{sign}{(amount.abs() / 10).with_commas()}.{amount.abs() % 10}"
}

pub fn signed_tenths(amount: Int) -> Text {
  if amount > 0 { "+" + tenths(amount) } else { tenths(amount) }
}

expect [-4, 0, 4].map(amount => signed_tenths(amount)) == ["-0.4", "0.0", "+0.4"]

test tenths {
  0     => "0.0"
  275   => "27.5"
  -4    => "-0.4"
  12345 => "1,234.5"
}
