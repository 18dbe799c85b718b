fn of(top: Int, bottom: Int, unit: Unit) -> Amount {
  Amount { grains: top * unit.grains / bottom, unit }
}

test "one and a half cups, however it's written" {
  written =
    each("1 1/2 cups", "1½ cups", "1 ½ Cups", "1.5 c.", "3/2 cup", "1-1/2 cups", " 1.50cups ")
  expect read_amount(written) == of(3, 2, :cup)
}

test "units are known by their usual names" {
  expect read_amount("400g") == of(400, 1, :gram)
  expect read_amount("8 fl. oz.") == of(8, 1, :fl_oz)
  expect read_amount("14.5-ounce") == of(29, 2, :oz)
  expect read_amount("2 T") == of(2, 1, :tbsp)
  expect read_amount("2 t") == of(2, 1, :tsp)
  expect read_amount("3") == of(3, 1, :whole)
}

test "units agree with each other" {
  expect read_amount("3 tsp").grains == read_amount("1 tbsp").grains
  expect read_amount("16 tbsp").grains == read_amount("8 fl oz").grains
  expect read_amount("1/3 cup").grains * 6 == read_amount("1 pint").grains
  expect read_amount("4 quarts").grains == read_amount("16 cups").grains
  expect read_amount("1 gallon").grains == read_amount("128 fl oz").grains
  expect read_amount("16 oz").grains == read_amount("1 lb").grains
  expect read_amount("453 g").grains < read_amount("1 lb").grains < read_amount(".454 kg").grains
  expect read_amount("236 ml").grains < read_amount("1 cup").grains < read_amount(".237 l").grains
}

test "a range counts as its larger end" {
  expect read_amount(each("2-3 lb", "2 to 3 lb", "2 – 3 lb", "1 1/2-3 lb")) == of(3, 1, :lb)
}

test "a number in the name stays in the name" {
  expect read_leading_amount("1 cup 2% milk") == some((of(1, 1, :cup), "2% milk"))
  expect read_leading_amount("8 6-inch tortillas") == some((of(8, 1, :whole), "6-inch tortillas"))
  expect read_leading_amount("2% milk") is none
}

test "a doubtful number is refused, and not guessed at" {
  written = each("0 cups", "1/0 cup", "-2 cups", "1,5 kg", "1.2.3 oz", "99999999999 g", "2-14 oz")
  expect read_amount(written) fails ReadError.bad_number
}

expect read_amount("5000 gallons") fails ReadError.too_large
expect read_amount("2 handfuls") fails ReadError.no_amount
expect read_amount("") fails ReadError.no_amount

test "no run of numbers and signs makes it panic" (picks: List<u8>) {
  pieces = ["999999", "1", "0", "/", ".", " ", "-", "½", "to ", "gal", "é", "%", "999998/999999"]
  _ = read_leading_amount(picks.map(pick => pieces[pick % pieces.size]).join("")) catch _ { none }
}
