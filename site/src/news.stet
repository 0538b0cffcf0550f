// What the player is told as a year begins.
import ./rules/commission { Commission }
import ./rules/game { Game, years_in_the_lease }
import ./rules/weather { months_in_a_year }
import ./words

pub fn of_the_month(game: Game) -> List<Text> {
  if game.month % months_in_a_year != 0 or game.is_over() { return [] }
  opening = Commission.all.filter(order => order.first_year == game.year() + 1)
  var items = opening.map(order => "New at the market: {commission.title(order)}.")
  if weather.in_year(game.seed, game.year()) == :flood {
    items.push("A flood year. Heavy stones will move, and may sweep past your stations.")
  }

  if game.year() == years_in_the_lease - 10 {
    items.push("Ten years are left. Stone that's still in the river at the end earns nothing.")
  }

  items
}

pub fn of_the_carter(game: Game) -> Text? {
  rocks = game.quarries.filter(pit => pit.unpaid is not none).map(pit => pit.rock.name)
  if game.month % months_in_a_year != 0 or rocks.is_empty() { return none }
  "You couldn't pay the carter, so no {words.any_of(rocks)} was tipped."
}
