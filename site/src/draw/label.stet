// Words on the map, and the room that they take.
import browser
import ./brush { Pen, Point }
import ./course { map_height, map_width }

// The margin is what the label adds to the width of its words.
pub table Lettering | font: Literal | height: F64 | margin: F64 {
  place_name        | "italic 17px" | 17.0        | 4.0
  milestone         | "11px"        | 11.0        | 4.0
  badge             | "bold 11px"   | 16.0        | 10.0
  sign              | "bold 12px"   | 17.0        | 12.0
}

pub data Label { text: Text, middle: Point, lettering: Lettering }

pub data Area { middle: Point, width: F64, height: F64 }

pub fn Label.new(text: Str, middle: Point, lettering: Lettering) -> Label {
  Label { text, middle, lettering }
}

pub fn Label.area(self, pen: Pen) -> Area {
  width = brush.text_width(pen, @text, @lettering.font) + @lettering.margin
  Area { middle: @middle, width, height: @lettering.height }
}

pub fn Label.paint(self, pen: Pen, color: Str) {
  brush.write(pen, @text, @middle, @lettering.font, color)
}

pub fn Label.paint_on_board(self, pen: Pen, board: Str = brush.cream, color: Str = brush.ink) {
  Area { width, height, .. } = @area(pen)
  pen.begin_path()
  pen.round_rect(@middle.x - width / 2.0, @middle.y - height / 2.0, width, height, 5)
  pen.fill_style = board
  pen.fill()
  brush.write(pen, @text, @middle.moved(0.0, 0.5), @lettering.font, color)
}

// The area where it is, if that's free, and otherwise at the first of these spots that is. If none
// is, it stays.
pub fn Area.moved_clear_of(self, taken: [Area], spots: [Point]) -> Area {
  for middle in [@middle] + spots {
    area = Area { ..self, middle }
    if area.is_on_the_map() and not taken.any(other => area.touches(other)) { return area }
  }

  self
}

fn Area.is_on_the_map(self) -> Bool {
  @width / 2.0 <= @middle.x <= map_width - @width / 2.0
    and @height / 2.0 <= @middle.y <= map_height - @height / 2.0
}

fn Area.touches(self, other: Area) -> Bool {
  (@middle.x - other.middle.x).abs() <= (@width + other.width) / 2.0
    and (@middle.y - other.middle.y).abs() <= (@height + other.height) / 2.0
}
