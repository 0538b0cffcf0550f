// The map. Zoomable takes the gestures on a clear sheet, and the canvas behind it is redrawn to
// match, so it stays sharp at any scale.
import browser
import extra/zoomable { Zoom, Zoomable }
import ../aim { Aim }
import ../draw/brush { Pen, Point }
import ../draw/camera { Camera }
import ../draw/chart
import ../draw/course { map_height, map_width }
import ../draw/water { Water }
import ../draw/works
import ../rules/river { Place }
import ../session
import ../words

// How far from the water the pointer may be, and still be pointing at the river.
const reach_from_the_bank = 24.0

var zoom = Zoom.new()

fn animate(canvas: HTMLCanvasElement) {
  pen = canvas.get_context("2d") else return
  backdrop = document.create_element("canvas")
  var current = Water {}, last_frame = await Window.next_frame()
  loop {
    now = await Window.next_frame()
    seconds = min(now - last_frame, 250.0) / 1000.0
    last_frame = now
    current.advance(F64(session.game.flow()), seconds)
    looking().begin_frame(pen, backdrop)
    current.paint(pen)
    paint_game(pen)
  }
}

fn looking() -> Camera {
  Camera(Point(@zoom.x * map_width, @zoom.y * map_height), @zoom.scale)
}

fn paint_game(pen: Pen) {
  for pit in session.game.quarries { works.paint_quarry(pen, pit) }
  session.drift.paint(pen, session.game.bed.stones)
  for index, station in session.game.stations { works.paint_station(pen, station.place, index + 1) }
  if session.aim is some(aim) { paint_aim(pen, aim) }
}

fn paint_aim(pen: Pen, aim: Aim) {
  chart.paint_ribbon(pen, session.forecast)
  if aim.cargo is :load(rock) { works.paint_cart_track(pen, rock, aim.place) }
  works.paint_target(pen, aim.place, words.kilometers(aim.place))
}

// The sheet is enlarged along with the map, so a share of one is the same share of the other.
fn point_under(event: PointerEvent) -> Point {
  Point(event.x / event.width * map_width, event.y / event.height * map_height)
}

fn place_under(event: PointerEvent) -> Place? {
  point = point_under(event)
  if course.distance_from_bank(point) < reach_from_the_bank {
    course.nearest_place(point)
  } else {
    none
  }
}

fn hover(event: PointerEvent) {
  if not event.touch and place_under(event) is some(place) { session.hover_over(place) }
}

// A click confirms the place that a mouse has been pointing at. A finger can't point first, so its
// tap only moves the mark.
fn click(event: PointerEvent) {
  place = place_under(event) else return
  if session.aim?.place == place { session.confirm_aim() } else { session.aim_at(place) }
}

pub view Valley() {
  <div class="valley">
    <canvas
      id="map"
      role="img"
      aria-label="The river, with {session.game.bed.count(:in_river).with_noun("stone", "stones")} in it"
      on.mount={await animate(element)}
    ></canvas>
    <Zoomable label="Map" zoom={edit @zoom} most={5.0}>
      <div
        id="sheet"
        role="presentation"
        class.aiming={session.aim is not none}
        on.pointermove={hover(event)}
        on.pointerleave={session.hover_over(none)}
        on.click={click(event)}
      ></div>
    </Zoomable>
  </div>
}
