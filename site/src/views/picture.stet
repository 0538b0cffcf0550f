// A canvas that's painted again whenever its sketch changes, or the browser has wiped it.
import browser
import ../draw/sketch { Sketch }

// Pixels to a unit, which is enough for a sharp picture on most screens.
const density = 2

pub view Picture(subject: Sketch, width: Int, height: Int, label: Str = "") {
  var canvas: HTMLCanvasElement? = none
  var times_wiped = 0

  // When the browser's graphics restart, it gives the canvas back blank.
  fn watch(mounted: HTMLCanvasElement) {
    @canvas = mounted
    mounted.on_contextrestored(_ => @times_wiped += 1)
  }

  task repaint {
    restart on subject, @canvas is none, @times_wiped

    pen = @canvas?.get_context("2d") else return
    pen.set_transform(density, 0, 0, density, 0, 0)
    pen.clear_rect(0, 0, width, height)
    subject.paint(pen, F64(width), F64(height))
  }

  <canvas
    width={width * density}
    height={height * density}
    style.width="100%"
    role="img"
    aria-label={label}
    aria-hidden={label.is_empty()}
    on.mount={watch(element)}
  ></canvas>
}
