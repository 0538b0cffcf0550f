// A forecast, drawn as a chart of the river from spring to sea, and as a ribbon on the map.
import browser
import ../rules/forecast { Forecast }
import ../rules/market { Buyer }
import ../rules/river { Place, Reach, mouth, places_in_a_kilometer }
import ../rules/stone { Stone }
import ../words
import ./brush { Pen, Point, line, polygon, write }
import ./course
import ./pebble
import ./scenery

pub table color(buyer: Buyer) -> Literal {
  :gardener => "#2f8a46"
  :paver    => "#3568c4"
  :jeweler  => "#b23e92"
}

// A chart that's narrower than this has no room for the reaches' names.
const least_width_for_names = 700.0

pub fn height(width: Int) -> Int {
  if F64(width) < least_width_for_names { 108 } else { 122 }
}

// The margin is half of a slider's thumb, so that the slider under the chart lines up with it.
const margin = 8.0
const baseline = 88.0
const tallest = 40.0

const scale_font = "14px"
const scale_color = "#24494e"

fn x_of(place: Int, width: F64) -> F64 { margin + (width - 2.0 * margin) * F64(place) / F64(mouth) }

// The most that the stones fetch anywhere, which is never zero, so that it can be divided by.
fn peak(forecast: Forecast) -> F64 { F64(max(forecast.worth_at(forecast.best_place() else 0), 1)) }

pub fn paint(pen: Pen, forecast: Forecast, stations: [Place], mark: Place, width: F64) {
  paint_reaches(pen, width)
  paint_kilometers(pen, width)
  paint_takings(pen, forecast, width)
  line(pen, [Point(x_of(mark, width), 0.0), Point(x_of(mark, width), baseline)], "#d9a21f", 2.0)
  for place in stations {
    scenery.house(pen, Point(x_of(place, width), baseline), 6.0, "#c2452f")
  }

  paint_sample(pen, forecast.sample, width)
}

fn paint_reaches(pen: Pen, width: F64) {
  for index, reach in Reach.all {
    end = Reach.all.get(index + 1)?.start else mouth
    (left, right) = (x_of(reach.start, width), x_of(end, width))
    pen.fill_style = if index % 2 == 0 { "#dcebe6" } else { "#eaf2ea" }
    pen.fill_rect(left, 0, right - left, baseline)
    if width < least_width_for_names { continue }
    write(pen, reach.title, Point((left + right) / 2.0, baseline + 26.0), "italic 13px", "#24494e")
  }
}

fn paint_kilometers(pen: Pen, width: F64) {
  gap = if width < least_width_for_names { 10 } else { 5 }
  for kilometer in 0..=mouth / places_in_a_kilometer by gap {
    foot = Point(x_of(kilometer * places_in_a_kilometer, width), baseline)
    line(pen, [foot, foot.moved(0.0, 4.0)], scale_color, 1.0)
    text = if kilometer == 0 { "0" } else { "{kilometer} km" }
    write(pen, text, foot.moved(0.0, 12.0), scale_font, scale_color)
  }
}

// One or two round amounts, in pence, that the hill reaches. More would have no room to be read.
fn money_marks(most: Int) -> List<Int> {
  var power = 1
  while 10 * power <= most { power *= 10 }
  step = [power / 2, power, 2 * power, 5 * power].first_where(amount => 3 * amount > most) else 0
  [step, 2 * step].filter(amount => 0 < amount <= most)
}

// A line across the chart at each mark, with its amount at the spring, where no hill begins.
pub fn paint_money(pen: Pen, forecast: Forecast, width: F64) {
  best = forecast.best_place() else return
  for amount in money_marks(forecast.worth_at(best)) {
    y = baseline - F64(amount) * tallest / peak(forecast)
    text = words.money(amount).replace(".00", "")
    room = brush.text_width(pen, text, scale_font) + 6.0
    line(pen, [Point(margin + room, y), Point(width - margin, y)], "#24494e66", 1.0)
    brush.write_with_halo(
      pen,
      text,
      Point(margin + room / 2.0, y),
      scale_font,
      scale_color,
      "#dcebe6",
    )
  }
}

// The buyers are stacked, by painting the sum of them all and then ever fewer in front of it.
fn paint_takings(pen: Pen, forecast: Forecast, width: F64) {
  scale = tallest / peak(forecast)
  for index, buyer in reverse Buyer.all {
    top = List.filled_by(mouth + 1, place => {
      Point(x_of(place, width), baseline - F64(forecast.takings[place][..index + 1].sum()) * scale)
    })

    polygon(
      pen,
      top + [Point(x_of(mouth, width), baseline), Point(x_of(0, width), baseline)],
      color(buyer),
    )
  }
}

fn paint_sample(pen: Pen, stages: [Stone], width: F64) {
  first = stages.first() else return
  scale = 21.0 / pebble.reach(first.outline)
  var next_x = 0.0
  for stage in stages {
    x = x_of(stage.place, width).clamp(24.0, width - 24.0)
    if x < next_x { continue }
    next_x = x + 54.0
    pebble.paint(pen, stage.rock, stage.outline, Point(x, 24.0), scale, 1)
  }
}

// The ribbon is as wide as the stones are dear, in the color of whoever pays most.
pub fn paint_ribbon(pen: Pen, forecast: Forecast) {
  scale = 9.0 / peak(forecast)
  for place in 0..mouth {
    if forecast.worth_at(place) == 0 { continue }
    buyer = Buyer.all.max_by(buyer => forecast.takings[place][Int(buyer)]) else continue
    ends = [course.middle(F64(place) - 0.5), course.middle(F64(place) + 0.5)]
    line(pen, ends, color(buyer), 0.5 + F64(forecast.worth_at(place)) * scale)
  }
}
