// The map. Zoomable takes the gestures on a clear sheet, and the canvas behind it is redrawn to
// match, so it stays sharp at any scale.
import browser
import extra/zoomable { Zoom, Zoomable }
import ../draw/brush { Point }
import ../draw/camera { Camera }
import ../draw/course { map_height, map_width }
import ../draw/water { Water }
import ../session

var zoom = Zoom.new()

fn animate(canvas: HTMLCanvasElement) {
  pen = canvas.get_context("2d") else return
  backdrop = document.create_element("canvas")
  var river = Water {}, last_frame = await Window.next_frame()
  loop {
    now = await Window.next_frame()
    seconds = min(now - last_frame, 250.0) / 1000.0
    last_frame = now
    river.advance(F64(session.game.flow()), seconds)
    Camera(Point(@zoom.x * map_width, @zoom.y * map_height), @zoom.scale).begin_frame(pen, backdrop)
    river.paint(pen)
  }
}

pub view Valley() {
  <div class="valley">
    <canvas
      id="map"
      role="img"
      aria-label="The river, from the mountains to the sea"
      on.mount={await animate(element)}
    ></canvas>
    <Zoomable label="Map" zoom={edit @zoom} most={5.0}>
      <div id="sheet"></div>
    </Zoomable>
  </div>
}
