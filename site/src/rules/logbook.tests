import ../test_helpers/stories { old_save, pass_months, replayed, story }
import ./game { Game, Move }
import ./shop { Pebble }

fn with_a_routine() -> Game {
  replayed(story([:tip(:sandstone, 12), :build(36), :set_routine(:sandstone, :tip(12))], month: 60))
}

test "a record is at plain prices, however its pebbles are sold" {
  var played = with_a_routine()
  expect played.logbook.record(36) == Record { count: 56, worth: 107_98 }
  played.make(:deliver(:rockery))
  played.make(:sell(:gardener))
  expect played.logbook.record(36) == Record { count: 56, worth: 107_98 }
}

test "a station that's built where another stood has none of its record" {
  var played = with_a_routine()
  played.make(:sell(:gardener))
  played.make(:take_down(36))
  place: Place = each(35, 36, 37)
  played.make(:build(place))
  expect played.logbook.record(place) == Record { count: 0, worth: 0 }
}

test "an old save's records have each stone that its stations collected" {
  played = replayed(old_save())
  for (place, count) in [(120, 404), (190, 82)] {
    taken = played.bed.stones.filter(it => it.fate == :collected and (it.place - place).abs() <= 1)
    expect taken.size == count
    expect played.logbook.record(place) == Record { count, worth: taken.sum(market.plain_price) }
  }

  // This one was taken down.
  expect played.logbook.record(36) == Record { count: 0, worth: 0 }
}

type Site = Int where 0 <= it <= 5
type Step = build(Site) | take_down(Site) | untick(Site) | sell | wait

// The sites are 600 m apart, so one station's beat can begin where an earlier one's ended.
fn place_of(site: Site) -> Place { 27 + 3 * site }

test "a record has just what came to market from its beat since it was built" (steps: [Step; 12]) {
  set_time_limit(120s)
  var played = with_a_routine()
  var model = Map.of([36], place => (place, played.shop.stock))
  for step in steps {
    move: Move = match step {
      :build(site) => :build(place_of(site))
      :take_down(site) => :take_down(place_of(site))
      :untick(site) => :instruct(Station { place: place_of(site), buyers: [:paver] })
      :sell | :wait => :sell(:gardener)
    }

    if step != :wait and played.refusal(move) is none {
      played.make(move)
      if move is :build(place) { model[place] = List<Pebble>() }
      if move is :take_down(place) { _ = model.swap_remove(place) }
    }

    in_stock = played.shop.stock.size
    pass_months(edit played, 5)
    for pebble in played.shop.stock[in_stock..] {
      for place in Int(pebble.stone.place) - 1..=pebble.stone.place + 1 {
        if edit model.get(place) is some(pebbles) { pebbles.push(pebble) }
      }
    }

    for site in 0..=5 {
      pebbles = model.get(place_of(site)) else []
      expect played.logbook.record(place_of(site))
        == Record { count: pebbles.size, worth: shop.worth(pebbles) }
    }
  }
}
