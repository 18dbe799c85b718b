import ./product { Cents }
import ./units { Amount }

type SmallSize = Int where 3 <= it <= 20
type SmallNeed = Int where 0 <= it <= 36

fn offer(grains: Grains, cents: Cents) -> Offer {
  Offer { package: Package { size: Amount { grains, unit: :gram }, label: "bag", cents }, grains }
}

fn chosen(offers: [Offer], short: Int) -> Text {
  choose_packages(offers, short).map(pick => "{pick.count}×{pick.offer.grains}").sorted().join(" ")
}

test "sizes are mixed when that's cheapest" {
  offers = [offer(8, 300), offer(16, 500)]
  expect chosen(offers, 0) == ""
  expect chosen(offers, 8) == "1×8"
  expect chosen(offers, 9) == "1×16"
  expect chosen(offers, 17) == "1×16 1×8"
  expect chosen(offers, 16_000_001) == "1000000×16 1×8"
}

test "a tie goes to less waste, and then to fewer packages" {
  expect chosen([offer(16, 300), offer(8, 300)], 5) == "1×8"
  expect chosen([offer(8, 300), offer(16, 600)], 16) == "1×16"
}

test "no other mix is cheaper" (
  a: (SmallSize, u8),
  b: (SmallSize, u8),
  c: (SmallSize, u8),
  short: SmallNeed,
) {
  var lowest = Int.max_value()
  for i in 0..=12 {
    for j in 0..=12 {
      for k in 0..=12 {
        if i * a.0 + j * b.0 + k * c.0 >= short {
          lowest = min(lowest, i * a.1 + j * b.1 + k * c.1)
        }
      }
    }
  }

  offers = [offer(a.0, a.1), offer(b.0, b.1), offer(c.0, c.1)]
  expect cost_of(choose_packages(offers, short)) == lowest
}
