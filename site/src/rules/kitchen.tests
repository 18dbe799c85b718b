// Soup is recipe 1 and pie is recipe 2. The dinners are 3 (soup), 4 (pie) and 5 (soup).
fn three_dinners() -> Kitchen {
  var kitchen = Kitchen {}
  for title in ["Soup", "Pie"] {
    kitchen.add_recipe(Recipe { title, emoji: "", serves: 4, ingredients: [] })
  }

  kitchen.add_dinner(1, :monday)
  kitchen.add_dinner(2, :tuesday)
  kitchen.add_dinner(1, :friday)
  kitchen
}

test "removing a dinner, even twice, leaves the same recipe on another day" {
  var kitchen = three_dinners()
  kitchen.remove_dinner(3)
  kitchen.remove_dinner(3)
  expect kitchen.days_with(1) == [:friday] and kitchen.days_with(2) == [:tuesday]
}

test "a deleted recipe leaves the week, and can't be planned again" {
  var kitchen = three_dinners()
  kitchen.delete_recipe(1)
  kitchen.add_dinner(1, :sunday)
  expect kitchen.dinners.map(dinner => dinner.id) == [4]
}

test "a dinner moves to its place in another day" {
  var kitchen = three_dinners()
  kitchen.move_dinner(5, :tuesday, 4)
  kitchen.move_dinner(3, :tuesday, none)
  expect kitchen.dinners_on(:tuesday).map(dinner => dinner.id) == [5, 4, 3]
}
