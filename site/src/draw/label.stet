// Words on the map, and the room that they take.
import browser
import ./brush { Pen, Point }
import ./course { map_height, map_width }

// The letters and the height are in the map's units, as is the margin that a label adds to the
// width of its words. However small the map is, the letters are never under `least` pixels on the
// screen.
pub table Lettering | style: Literal | letters: F64 | least: F64 | height: F64 | margin: F64 {
  place_name        | "italic"       | 17.0         | 13.0       | 17.0        | 4.0
  milestone         | "normal"       | 11.0         | 13.0       | 11.0        | 4.0
  badge             | "bold"         | 11.0         | 11.0       | 16.0        | 10.0
  sign              | "bold"         | 12.0         | 12.0       | 17.0        | 12.0
}

// The ground is a board behind the words, or else a halo round them.
pub table Colors | words: Literal | ground: Literal | is_board: Bool {
  on_land        | "#1d3c40"      | "#cfdaa8cc"     | false
  on_water       | "#f4fbf8"      | "#3f8a96cc"     | false
  light          | "#2c3a35"      | "#fcf8ee"       | true
  faint          | "#fcf8ee"      | "#4a5a4acc"     | true
  dark           | "#fcf8ee"      | "#2c3a35"       | true
  gold           | "#2c3a35"      | "#ffd45e"       | true
}

// How many times its own size this lettering is drawn, when a unit of the map is so many pixels.
pub fn Lettering.size_at(self, pixels: F64) -> F64 { max(@least / (@letters * pixels), 1.0) }

fn Lettering.font(self) -> Text { "{@style} {@letters}px" }

pub data Label { text: Text, middle: Point, lettering: Lettering, colors: Colors, size: F64 }

pub data Area { middle: Point, width: F64, height: F64 }

pub fn Label.new(
  text: Str,
  middle: Point,
  lettering: Lettering,
  colors: Colors,
  pixels: F64,
) -> Label {
  Label { text, middle, lettering, colors, size: lettering.size_at(pixels) }
}

fn Label.plain_width(self, pen: Pen) -> F64 {
  brush.text_width(pen, @text, @lettering.font()) + @lettering.margin
}

pub fn Label.area(self, pen: Pen) -> Area {
  Area { middle: @middle, width: @plain_width(pen) * @size, height: @lettering.height * @size }
}

pub fn Label.paint(self, pen: Pen) {
  pen.save()
  pen.translate(@middle.x, @middle.y)
  pen.scale(@size, @size)
  if @colors.is_board {
    (width, height) = (@plain_width(pen), @lettering.height)
    pen.begin_path()
    pen.round_rect(
      -width / 2.0,
      -height / 2.0,
      width,
      height,
      if @lettering == :badge { 8 } else { 5 },
    )
    pen.fill_style = @colors.ground
    pen.fill()
    brush.write(pen, @text, Point(0.0, 0.5), @lettering.font(), @colors.words)
  } else {
    brush.write_with_halo(
      pen,
      @text,
      Point(0.0, 0.0),
      @lettering.font(),
      @colors.words,
      @colors.ground,
    )
  }

  pen.restore()
}

// The area where it is, if that's free, and otherwise at the first of these spots that is.
pub fn Area.moved_clear_of(self, taken: [Area], spots: [Point]) -> Area? {
  for middle in [@middle] + spots {
    area = Area { ..self, middle }.moved_onto_the_map()
    if not taken.any(other => area.touches(other)) { return area }
  }

  none
}

fn Area.moved_onto_the_map(self) -> Area {
  x = max(min(@middle.x, map_width - @width / 2.0 - 1.0), @width / 2.0 + 1.0)
  y = max(min(@middle.y, map_height - @height / 2.0 - 1.0), @height / 2.0 + 1.0)
  Area { ..self, middle: Point(x, y) }
}

pub fn Area.touches(self, other: Area) -> Bool {
  (@middle.x - other.middle.x).abs() <= (@width + other.width) / 2.0
    and (@middle.y - other.middle.y).abs() <= (@height + other.height) / 2.0
}
