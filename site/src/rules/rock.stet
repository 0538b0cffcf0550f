// The kinds of rock in the valley.
//
// Density is in milligrams to ten cubic millimeters. Softness is how many thousandths of a corner
// are knocked off in a stretch of ordinary riverbed. A rough piece is about `rough_length`
// millimeters long, and `rough_stretch` percent as long as it's wide.
pub table Rock | title: Str | density: Density | softness: Softness | rough_length: Int
    | rough_stretch: Int {
  sandstone | "Sandstone" | 23 | 170 | 125 | 125
  slate     | "Slate"     | 28 | 70  | 88  | 205
  granite   | "Granite"   | 27 | 42  | 172 | 120
  marble    | "Marble"    | 27 | 90  | 92  | 135
  jasper    | "Jasper"    | 26 | 34  | 46  | 125
}

pub type Density = Int where 1 <= it <= 30
pub type Softness = Int where 1 <= it <= 200
