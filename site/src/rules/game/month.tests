import ../../test_helpers/stories { pass_months }

test "when the lease ends the stock is sold, and nothing more happens" {
  var game = Game(1)
  game.make(:tip(:sandstone, 12))
  game.make(:build(36))
  pass_months(edit game, 479)
  worth = shop.worth(game.shop.stock)
  pass_months(edit game, 5)
  expect worth > 0 and game.money == 20_00 + worth and game.month == 480
  expect game.make(:sell_rubble(:sandstone)) fails Refusal.lease_is_over
}
