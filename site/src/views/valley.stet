// The map. Zoomable takes the gestures on a clear sheet, and the canvas behind it is redrawn to
// match, so it stays sharp at any scale.
import browser
import extra/zoomable { Zoom, Zoomable }
import ../draw/brush { Pen, Point }
import ../draw/camera { Camera }
import ../draw/chart
import ../draw/course { map_height, map_width }
import ../draw/names
import ../draw/notes
import ../draw/water { Water }
import ../draw/works
import ../rules/aim { Aim }
import ../rules/river { Place }
import ../state/choosing
import ../state/clock
import ../state/following
import ../state/session
import ./office
import ./survey

// How far from the river or a stone the pointer may be, and still be pointing at it.
const pointer_reach = 24.0
const riding_scale = 3.5

var zoom = Zoom.new()

// Whether the map keeps the followed stone in its middle.
pub var is_riding = false

pub fn toggle_riding() {
  @is_riding = not @is_riding
  @zoom = Zoom.new(scale: if @is_riding { riding_scale } else { 1.0 })
  if @is_riding { ride(1.0) }
}

// Choosing a place needs the whole river, and so does a new game.
task dismount {
  run while @is_riding and (choosing.aim is not none or following.stone_id is none)

  toggle_riding()
}

// Moves the map a share of the way to the followed stone.
fn ride(share: F64) {
  id = following.stone_id else return
  target = clock.drift.point(id, session.game.bed.stones[id])
  middle = Camera(looking().middle.toward(target, share), @zoom.scale).middle
  @zoom = Zoom.new(scale: @zoom.scale, x: middle.x / map_width, y: middle.y / map_height)
}

fn animate(canvas: HTMLCanvasElement) {
  pen = canvas.get_context("2d") else return
  backdrop = camera.new_backdrop()
  is_calm = window.match_media("(prefers-reduced-motion: reduce)").matches
  var current = Water {}, last_frame = await Window.next_frame()
  loop {
    now = await Window.next_frame()
    seconds = min(now - last_frame, 250.0) / 1000.0
    last_frame = now
    current.advance(F64(session.game.flow()), seconds)
    if is_calm { current.run = 0.0 }
    if @is_riding { ride(seconds * 4.0) }
    looking().begin_frame(pen, backdrop)
    current.paint(pen)
    paint_game(pen)
    paint_labels(pen, looking().pixels_to_a_unit(pen))
    if not is_calm { current.paint_rain(pen) }
  }
}

fn looking() -> Camera {
  Camera(Point(@zoom.x * map_width, @zoom.y * map_height), @zoom.scale)
}

fn paint_game(pen: Pen) {
  for pit in session.game.quarries { works.paint_quarry(pen, pit) }
  clock.drift.paint(pen, session.game.bed.stones, @zoom.scale > 1.5)
  for station in session.game.stations { works.paint_station(pen, station.place) }
  if choosing.aim is some(aim) {
    paint_aim(pen, aim)
  } else if following.stone_id is some(id) {
    paint_followed(pen, id)
  }
}

// It's painted again, so that no other stone covers it.
fn paint_followed(pen: Pen, id: Int) {
  stone = session.game.bed.stones[id]
  if not clock.drift.shows(id, stone) { return }
  middle = clock.drift.point(id, stone)
  brush.disc(pen, middle, 10.0, "#1b363b88")
  brush.ring(pen, middle, 10.0, brush.gold, 2.0)
  clock.drift.paint_stone(pen, id, stone, true)
}

fn paint_aim(pen: Pen, aim: Aim) {
  chart.paint_ribbon(pen, choosing.forecast)
  if aim.rock() is some(rock) { works.paint_cart_track(pen, rock, aim.place) }
  works.paint_target(pen, aim.place)
}

fn paint_labels(pen: Pen, pixels: F64) {
  stations = session.game.stations.map(station => station.place)
  var labels = names.laid_out(session.game.quarries, stations, pixels, label => label.area(pen))
  if choosing.aim?.place is some(mark) {
    signs = notes.laid_out(choosing.forecast, mark, edit labels, pixels, label => label.area(pen))
    notes.paint(pen, signs, mark)
  }

  for label in labels { label.paint(pen) }
}

// The sheet is enlarged along with the map, so a share of one is the same share of the other.
fn point_under(event: PointerEvent) -> Point {
  Point(event.x / event.width * map_width, event.y / event.height * map_height)
}

fn place_under(event: PointerEvent) -> Place? {
  point = point_under(event)
  if course.distance_from_bank(point) < pointer_reach { course.nearest_place(point) } else { none }
}

fn hover(event: PointerEvent) {
  if not event.touch and place_under(event) is some(place) { choosing.hover_over(place) }
}

fn click(event: PointerEvent) {
  if choosing.aim is not none { return choose_place(event) }
  point = point_under(event)
  if session.game.quarries.first_where(pit => is_on(works.quarry_spot(pit.rock), point))
      is some(pit) {
    office.open(:quarries)
    if session.game.can_tip(pit.rock) { survey.open_for_loads(pit.rock) }
  } else if session.game.stations.any(station => is_on(works.hut_spot(station.place), point)) {
    office.open(:stations)
  } else if clock.drift.stone_near(session.game.bed.stones, point, pointer_reach) is some(id) {
    // This isn't `loupe.open`, so that the map stays where it is.
    following.follow(id)
  }
}

fn is_on(building: Point, point: Point) -> Bool {
  building.distance_to(point) < pointer_reach and course.distance_from_bank(point) > 0.0
}

// A click confirms the place that a mouse has been pointing at. A finger can't point first, so its
// tap only moves the mark. So does the second click of a double click, which is meant to zoom in.
fn choose_place(event: PointerEvent) {
  place = place_under(event) else return
  is_deliberate = not event.touch and event.click_count <= 1 and choosing.aim?.place == place
  if is_deliberate { choosing.confirm() } else { choosing.aim_at(place) }
}

pub view Valley() {
  <div class="valley">
    <canvas
      id="map"
      role="img"
      aria-label="The river, with {session.game.bed.count(:in_river).with_noun("stone", "stones")} in it"
      on.mount={await animate(element)}
    ></canvas>
    <Zoomable label="Map" zoom={edit @zoom} most={5.0}>
      <div
        id="sheet"
        role="presentation"
        class.aiming={choosing.aim is not none}
        on.pointermove={hover(event)}
        on.pointerleave={choosing.hover_over(none)}
        on.click={click(event)}
      ></div>
    </Zoomable>
  </div>
}
