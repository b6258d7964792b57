import ./world { World }

test "a save with a spring or a lip's growth that the rules don't allow is refused" {
  var saved = World(1).to_saved()
  expect World.restore(saved) is not none
  match each(0..10) {
    0 => saved.springs[3].basin = 1000
    1 => saved.springs[7].basin = saved.springs[0].basin
    2 => _ = saved.springs.pop()
    3 => saved.springs.push(Spring { basin: 999, dye: :gold })
    4 => saved.drops_until_layer[5] = each(0, 451)
    5 => _ = saved.drops_until_layer.pop()
    6 => saved.first_rises[5] = each(0, 97)
    7 => _ = saved.first_rises.pop()
    8 => saved.hill.water[5].gold += 1
    else => saved.seed = 2
  }

  expect World.restore(saved) is none
}
