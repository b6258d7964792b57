test "each drop has exactly one place in the line" {
  mixed = Drops { turquoise: 3, gold: 1, rose: 4, indigo: 2 }
  var drawn = Drops {}
  for place in 0..10 { drawn.add(mixed.dye_at(place)) }

  expect drawn == mixed
}

test "a color that isn't there is never drawn" (seed: u32) {
  var drops = Drops { rose: 2 }, rng = random.new(seed)
  expect drops.draw(edit rng) == :rose
  expect drops == Drops { rose: 1 }
}
