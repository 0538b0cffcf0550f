import ../test_helpers/outlines { circle, oval, square }

// Half the largest size is £11, and being 20 points from an egg leaves 80% of that.
expect best_bid(Buyer.all, :marble, circle(80)) == Bid { buyer: :gardener, price: 880 }
expect best_bid(Buyer.all, :jasper, circle(15)) == Bid { buyer: :jeweler, price: 1600 }
expect best_bid(Buyer.all, :slate, oval(45, 28))?.buyer == :paver

expect best_bid(Buyer.all, :jasper, square(20)) is none
expect best_bid([:jeweler], :marble, circle(80)) is none
expect best_bid([], :marble, circle(80)) is none

// £8 × 45/60 is £6. Then 90% for its form, and 80% twice for its smoothness.
expect Buyer.paver.offer(:slate, Shape { length: 45, stretch: 170, smoothness: 80 }) == 345

// In the order sandstone, slate, granite, marble and jasper.
fn offers(buyer: Buyer, length: Int, stretch: Int, smoothness: Percent) -> List<Int> {
  Rock.all.map(rock => buyer.offer(rock, Shape { length, stretch, smoothness }))
}

// Each buyer's finest stone, and then the poorest that they take.
test offers {
  :gardener, 160, 120, 100 => [480, 480, 1800, 2200, 1800]
  :paver, 60, 180, 100     => [200, 800, 800, 1000, 1000]
  :jeweler, 30, 100, 100   => [80, 250, 250, 1100, 3200]
  :gardener, 55, 160, 60   => [35, 35, 133, 162, 133]
  :paver, 28, 240, 65      => [15, 62, 62, 78, 78]
  :jeweler, 10, 130, 88    => [13, 44, 44, 198, 577]
}

test "a buyer says what's wrong with a stone" {
  bead = Shape { length: 20, stretch: 110, smoothness: 95 }
  expect Buyer.jeweler.objection(bead) is none
  expect Buyer.gardener.objection(bead) == :too_small
  expect Buyer.jeweler.objection(Shape { ..bead, length: 31 }) == :too_large
  expect Buyer.jeweler.objection(Shape { ..bead, smoothness: 87 }) == :too_sharp
  expect Buyer.jeweler.objection(Shape { ..bead, stretch: 131 }) == :too_slim
  expect Buyer.paver.objection(Shape { ..bead, length: 40 }) == :too_round
}

// Two stones of 1.08 kg, at £4 a kilogram.
expect rubble_price(:marble, [circle(100), circle(100)]) == 864

// These weigh 0.92, 1.12, 1.08, 1.08 and 1.04 kg.
expect Rock.all.map(rock => rubble_price(rock, [circle(100)])) == [32, 448, 59, 432, 6240]
