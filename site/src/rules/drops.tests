test "each drop is drawn by exactly one roll" {
  mixed = Drops { turquoise: 3, gold: 1, rose: 4, indigo: 2 }
  var drawn = Drops {}
  for roll in 0..10 {
    var drops = copy mixed
    drawn.add(drops.draw(roll))
    expect drops.total() == 9
  }

  expect drawn == mixed
}

test "a color that isn't there is never drawn" (roll: Size) {
  var drops = Drops { rose: 2 }
  expect drops.draw(roll) == :rose
  expect drops == Drops { rose: 1 }
}
