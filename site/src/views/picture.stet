// A canvas that's painted again whenever its sketch changes.
import browser
import ../draw/sketch { Sketch }

// Pixels to a unit, which is enough for a sharp picture on most screens.
const density = 2

pub view Picture(subject: Sketch, width: Int, height: Int, label: Str = "") {
  var canvas: HTMLCanvasElement? = none

  task repaint {
    restart on subject, @canvas is none

    pen = @canvas?.get_context("2d") else return
    pen.set_transform(density, 0, 0, density, 0, 0)
    pen.clear_rect(0, 0, width, height)
    subject.paint(pen, F64(width), F64(height))
  }

  <canvas
    width={width * density}
    height={height * density}
    style.width="100%"
    role="img"
    aria-label={label}
    aria-hidden={label.is_empty()}
    on.mount={@canvas = element}
  ></canvas>
}
