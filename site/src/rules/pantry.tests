import ./helpers { lines_of, small_kitchen, stock }

test "a corrected amount of one age follows a later change to its conversion" {
  var kitchen = small_kitchen()
  kitchen.pantry = [stock("1 lb cheddar", age: 3)]
  kitchen.pantry = read_correction(lines_of(kitchen)[0], Catalog(kitchen.products), "2 cups")
  expect kitchen.pantry == [stock("2 cups cheddar", age: 3)]
}
