// Who buys stone, and what they pay. A price depends on the rock and the outline, and nothing else.
// All money is in pence.
import ./outline { Outline }
import ./rock { Rock }
import ./shape { Percent, Shape, measure }
import ./stone { Stone, weigh }

// What each buyer takes: a range of lengths, a least smoothness, and a range of stretches.
pub table Buyer | title: Str | shortest: Int | longest: Int | smoothness: Percent | roundest: Int
    | slimmest: Int {
  gardener | "Gardener" | 55 | 160 | 60 | 100 | 160
  paver    | "Paver"    | 28 | 60  | 65 | 135 | 240
  jeweler  | "Jeweler"  | 10 | 30  | 88 | 100 | 130
}

table favorite_stretch(buyer: Buyer) -> Int {
  :gardener => 120
  :paver    => 180
  :jeweler  => 100
}

// What a buyer would pay for a flawless stone of the largest size that they take.
table top_price(buyer: Buyer, rock: Rock) -> Int {
  :gardener | :sandstone or :slate => 480
  :gardener | :granite or :jasper  => 1800
  :gardener | :marble              => 2200
  :paver    | :sandstone           => 200
  :paver    | :slate or :granite   => 800
  :paver    | :marble or :jasper   => 1000
  :jeweler  | :sandstone           => 80
  :jeweler  | :slate or :granite   => 250
  :jeweler  | :marble              => 1100
  :jeweler  | :jasper              => 3200
}

table rubble_price_of_a_kilogram(rock: Rock) -> Int {
  :sandstone => 35
  :slate     => 400
  :granite   => 55
  :marble    => 400
  :jasper    => 6000
}

pub table Objection | words: Str {
  too_large         | "too large"
  too_small         | "too small"
  too_sharp         | "too sharp"
  too_slim          | "too slim"
  too_round         | "too round"
}

// Why a buyer won't take a stone of this shape, or none if they will.
pub fn Buyer.objection(self, shape: Shape) -> Objection? {
  if shape.length > @longest { return :too_large }
  if shape.length < @shortest { return :too_small }
  if shape.smoothness < @smoothness { return :too_sharp }
  if shape.stretch > @slimmest { return :too_slim }
  if shape.stretch < @roundest { return :too_round }
  none
}

pub fn Buyer.offer(self, rock: Rock, shape: Shape) -> Int {
  claim 0 <= result <= top_price(self, rock)
  claim (result > 0)
    == (@shortest <= shape.length <= @longest
      and shape.smoothness >= @smoothness
      and @roundest <= shape.stretch <= @slimmest)

  if @objection(shape) is not none { return 0 }
  for_size = top_price(self, rock) * shape.length / @longest
  for_form = percent_of(for_size, 100 - (shape.stretch - favorite_stretch(self)).abs())

  // Smoothness counts twice, since it's what the river is for.
  percent_of(percent_of(for_form, shape.smoothness), shape.smoothness)
}

fn percent_of(amount: Int, percent: Int) -> Int { amount * percent / 100 }

// Of two stones that are otherwise alike, the smoother never fetches less.
pub proof fn smoother_pays_no_less(buyer: Buyer, rock: Rock, shape: Shape, smoothness: Percent) {
  require smoothness >= shape.smoothness
  claim buyer.offer(rock, Shape { ..shape, smoothness }) >= buyer.offer(rock, shape)
}

pub data Bid { buyer: Buyer, price: Int } where price > 0

// The best offer that any of these buyers makes, or none if they all refuse.
pub fn best_bid(buyers: [Buyer], rock: Rock, outline: Outline) -> Bid? {
  claim every buyer in buyers {
    buyer.offer(rock, measure(outline)) <= (result?.price else 0)
  }

  claim if result is some(bid) {
    buyers.has(bid.buyer) and bid.price == bid.buyer.offer(rock, measure(outline))
  }

  shape = measure(outline)
  var best: Bid? = none
  for buyer in buyers {
    price = buyer.offer(rock, shape)
    if price > (best?.price else 0) { best = Bid { buyer, price } }
  }

  best
}

// What the stone fetches from whoever bids most, whichever buyer it was picked for.
pub fn plain_price(stone: Stone) -> Int {
  claim every buyer: Buyer { buyer.offer(stone.rock, measure(stone.outline)) <= result }
  claim any buyer: Buyer { buyer.offer(stone.rock, measure(stone.outline)) == result }

  best_bid(Buyer.all, stone.rock, stone.outline)?.price else 0
}

// Builders buy a load of sharp rubble by its weight.
pub fn rubble_price(rock: Rock, load: [Outline]) -> Int {
  claim result >= 0

  load.sum(outline => weigh(rock, outline)) * rubble_price_of_a_kilogram(rock) / 1_000_000
}
