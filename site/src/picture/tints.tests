test "water of one dye has that dye's color" {
  (mixed, pure) = (of_drops(Drops { rose: 7 }), of_dye(:rose))
  expect (mixed.r - pure.r).abs() + (mixed.g - pure.g).abs() + (mixed.b - pure.b).abs() < 0.01
}

test "turquoise and gold make a clear green" {
  green = of_drops(Drops { turquoise: 5, gold: 5 })
  expect green.g > 2 * green.r and green.g > 2 * green.b
}

test "no two dyes make gray" {
  var drops = Drops {}
  drops.add(Dye.all[each(0..4)], amount: each(1..10))
  drops.add(Dye.all[each(0..4)], amount: 5)
  mixed = of_drops(drops)
  expect max(mixed.r, max(mixed.g, mixed.b)) > 2 * min(mixed.r, min(mixed.g, mixed.b))
}
