// Which part of the map a canvas shows, and the copy of the land that it shows it from.
import browser
import ./brush { Pen, Point }
import ./course { map_height, map_width }
import ./land

// Some phones refuse a canvas that's much wider than this.
const widest_backdrop = 4000.0

pub data Camera { middle: Point, scale: F64 }

// A camera that's as near to looking at `middle` as it can be without seeing past the map's edge.
pub fn Camera.new(middle: Point, scale: F64) -> Camera {
  (half_width, half_height) = (map_width / scale / 2.0, map_height / scale / 2.0)
  x = middle.x.clamp(half_width, map_width - half_width)
  y = middle.y.clamp(half_height, map_height - half_height)
  Camera { middle: Point(x, y), scale }
}

// When the browser's graphics restart, it gives a canvas back blank. With no width, this one is
// fitted and painted afresh for the next frame.
pub fn new_backdrop() -> HTMLCanvasElement {
  backdrop = document.create_element("canvas")
  backdrop.on_contextrestored(_ => backdrop.width = 0)
  backdrop
}

// Fits the canvas to its place on the screen, sets its pen to the map's units, and lays the land.
pub fn Camera.begin_frame(self, pen: Pen, backdrop: HTMLCanvasElement) {
  width = max(F64(pen.canvas.client_width) * window.device_pixel_ratio, 100.0).round()
  _ = resize(pen.canvas, width)
  backdrop_width = if @scale > 1.0 { widest_backdrop } else { width }
  if resize(backdrop, backdrop_width) { paint_backdrop(backdrop) }

  pixels = @scale * width / map_width
  left = width / 2.0 - @middle.x * pixels
  top = F64(pen.canvas.height) / 2.0 - @middle.y * pixels
  pen.set_transform(pixels, 0, 0, pixels, left, top)
  pen.draw_image(backdrop, 0, 0, map_width, map_height)
}

// How many of the page's pixels make a unit of the map.
pub fn Camera.pixels_to_a_unit(self, pen: Pen) -> F64 {
  @scale * F64(pen.canvas.width) / window.device_pixel_ratio / map_width
}

// Returns whether the size changed, which wipes the canvas.
fn resize(canvas: HTMLCanvasElement, width: F64) -> Bool {
  if F64(canvas.width) == width { return false }
  canvas.width = width
  canvas.height = (width * map_height / map_width).floor()
  true
}

fn paint_backdrop(backdrop: HTMLCanvasElement) {
  pen = backdrop.get_context("2d") else return
  pixels = F64(backdrop.width) / map_width
  pen.scale(pixels, pixels)
  land.paint(pen)
}
