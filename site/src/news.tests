import ./rules/game { Move }
import ./rules/quarry { Routine }
import ./rules/rock { Rock }
import ./test_helpers/stories { pass_months }

test "each piece of news comes once, in the January of its year" {
  var played = Game(1), heard = List<Text>()
  while not played.is_over() {
    played.pass_month()
    for item in of_the_month(played) { heard.push("{words.date(played.month)}: {item}") }
  }

  expect heard.count(item => item.contains("New at the market")) == 7
  expect heard.has("January, year 27: New at the market: A coronation necklace.")
  expect heard.filter(item => item.contains("Ten years are left")).map(item => item.cut(':').0)
    == ["January, year 31"]
  for year in 0..years_in_the_lease {
    expect heard.count(item => item.contains("year {year + 1}: A flood year"))
      == Int(weather.in_year(1, year) == :flood)
  }
}

// Eighteen years of selling rubble pay for every quarry. Stations are then built and taken down, at
// £20 a time, until a few Januaries' cartage is all that's left.
fn down_to_the_last_pounds() -> Game {
  var played = Game(1)
  for rock in Rock.all {
    while not played.quarry(rock).is_owned {
      played.make(:buy_rights(rock)) catch _ { played.pass_month() }
    }

    played.make(:set_routine(rock, :sell))
  }

  while played.money < 40_00 { played.pass_month() }
  for rock in Rock.all { played.make(:set_routine(rock, :keep)) }
  while played.money >= 60_00 {
    for move in [Move.build(0), :take_down(0)] { played.make(move) }
  }

  played.make(:build(0))
  played
}

test "the carter's notice names just the loads that stayed in the yard" (routines: [Routine; 5]) {
  var played = down_to_the_last_pounds()
  for index, rock in Rock.all { played.make(:set_routine(rock, routines[index])) }
  for _ in 0..36 {
    before = copy played.quarries
    played.pass_month()
    stayed = before.filter(pit => {
      played.month % 12 == 0 and pit.routine != :keep and played.quarry(pit.rock).taken == pit.taken
    })

    expect (of_the_carter(played) is none) == stayed.is_empty()
    if of_the_carter(played) is some(notice) {
      expect notice.replace(" or ", ", ")
        == "You couldn't pay the carter, so no {stayed.map(pit => pit.rock.name).join(", ")} was tipped."
    }
  }
}

test "the carter's notice names its rocks in the order of the quarries' list" {
  var played = down_to_the_last_pounds()
  for rock in reverse Rock.all { played.make(:set_routine(rock, :tip(240))) }

  // The first January's £13.52 pays for slate alone, at £10.44. The second's pays for none.
  for rocks in [
    "sandstone, granite, marble or jasper",
    "sandstone, slate, granite, marble or jasper",
  ] {
    pass_months(edit played, 12)
    expect of_the_carter(played) == "You couldn't pay the carter, so no {rocks} was tipped."
  }
}
