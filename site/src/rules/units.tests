// The proofs take the table of units as given, so this holds it to the units' US definitions.
test "each unit has its real size in milliliters or grams" {
  (unit, measure, size) = each(
    (Unit.pinch, Measure.volume, 0.308),
    (:tsp, :volume, 4.92892),
    (:tbsp, :volume, 14.7868),
    (:fl_oz, :volume, 29.5735),
    (:cup, :volume, 236.588),
    (:pint, :volume, 473.176),
    (:quart, :volume, 946.353),
    (:gallon, :volume, 3785.41),
    (:ml, :volume, 1.0),
    (:liter, :volume, 1000.0),
    (:oz, :weight, 28.3495),
    (:lb, :weight, 453.592),
    (:gram, :weight, 1.0),
    (:kg, :weight, 1000.0),
  )
  expect unit.measure == measure
  expect (F64(unit.grains) / F64(one) / size - 1.0).abs() < 0.00002
}

test "no two units that count things share a measure, so cloves never merge with heads" {
  counted = Unit.all.filter(unit => not unit.is_size())
  expect counted.size == 12
  expect Set.of(counted.map(unit => unit.measure)).size == counted.size
  expect counted.all(unit => unit.grains == one or unit == :to_taste)
}
