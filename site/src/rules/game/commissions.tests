import ../../test_helpers/stories { pass_months, replayed, story }
import ../shape

fn with_cobbles_in_stock() -> Game {
  replayed(story([:tip(:sandstone, 12), :tip(:sandstone, 12), :build(36)], month: 24))
}

test "a commission pays triple, for only as many as it asked for" {
  var game = with_cobbles_in_stock()
  (in_stock, worth) = (game.shop.stock.size, shop.worth(game.set_aside(:rockery)))
  game.make(:deliver(:rockery))
  expect game.make(:deliver(:rockery)) fails Refusal.no_pebbles
  expect game.money == 20_00 + 3 * worth and game.shop.stock.size == in_stock - 10
}

test "pebbles are set aside for a commission until it lapses" {
  var game = with_cobbles_in_stock()
  game.make(:sell(:gardener))
  pass_months(edit game, 47)
  expect game.set_aside(:rockery).size == 10 and game.tray(:gardener).is_empty()
  pass_months(edit game, 1)
  expect game.set_aside(:rockery).is_empty() and game.tray(:gardener).size == 10
}

// A commission can be met if a good part of a load would suit it at some one place.
test "every commission can be met" {
  commission = Commission.all[each(0..8)]
  var suited = List.filled(river.mouth + 1, 0)
  for rough in rubble.load(1, commission.rock, 0) {
    for stage in stone.Stone(commission.rock, rough, 0).way_ahead() {
      found = shape.measure(stage.outline)
      if commission.buyer.objection(found) is none and found.smoothness >= commission.smoothness {
        suited[stage.place] += 1
      }
    }
  }

  expect suited.any(count => count >= 8)
}
