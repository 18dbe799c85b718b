import ./product { Cents }

type Dollars = Decimal(2)

pub const price_hint = "Give a price such as 2.49."

pub fn dollars(cents: Int) -> Text { "${Dollars.units(cents)}" }

pub fn read_price(text: Str) -> Cents? {
  price = try Dollars.read(text.trim().strip_prefix("$") else text.trim())
  Cents.of(price.units)
}

expect dollars(1205) == "$12.05" and dollars(0) == "$0.00"
expect read_price(" $2.5") == 250 and read_price("3") == 300 and read_price(".79") == 79
expect read_price(each("", "-1", "1.999", "two")) is none
