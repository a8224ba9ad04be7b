// Where things are drawn on the map.
import ../rules/giraffe { Place }
import ../rules/roads
import ../rules/towns { Town }

pub data Point { x: F64, y: F64 }

pub fn Point.text(self) -> Text { "{@x.to_fixed(1)} {@y.to_fixed(1)}" }

fn Point.toward(self, other: Point, part: F64) -> Point {
  Point { x: @x + (other.x - @x) * part, y: @y + (other.y - @y) * part }
}

pub fn point_of(town: Town) -> Point { Point { x: F64(town.x), y: F64(town.y) } }

// Each road is a gentle curve. This is its control point, which is the same in both directions.
fn bend(from: Town, to: Town) -> Point {
  middle = point_of(from).toward(point_of(to), 0.5)
  bends_left = (Int(from) + Int(to)) % 2 == 0
  lean = if bends_left == (Int(from) < Int(to)) { 0.1 } else { -0.1 }
  Point { x: middle.x + F64(to.y - from.y) * lean, y: middle.y - F64(to.x - from.x) * lean }
}

// `part` runs from 0 at one town to 1 at the other.
pub fn along(from: Town, to: Town, part: F64) -> Point {
  control = bend(from, to)
  point_of(from).toward(control, part).toward(control.toward(point_of(to), part), part)
}

// An SVG path for the first `part` of a road.
pub fn road_path(from: Town, to: Town, part: F64 = 1.0) -> Text {
  control = point_of(from).toward(bend(from, to), part)
  "M{point_of(from).text()}Q{control.text()} {along(from, to, part).text()}"
}

// Where she is `part_of_day` into a walk. `heading` is none if she's staying put.
pub fn giraffe_point(place: Place, heading: Town?, part_of_day: F64) -> Point {
  (from, to, walked) = match place {
    :in_town(town) => (town, heading else return point_of(town), 0)
    :on_road(start, end, stages) => (start, end, stages)
  }

  road = roads.between(from, to) else panic("she only walks on roads")
  today = if heading is none { 0.0 } else { part_of_day }
  along(from, to, (F64(walked) + today) / F64(road.stages))
}

expect along(:aix, :gap, 0.25).text() == along(:gap, :aix, 0.75).text()
expect giraffe_point(:in_town(:aix), none, 0.5) == point_of(:aix)
expect giraffe_point(:on_road(:aix, :gap, 1), :gap, 0.5) == along(:aix, :gap, 0.5)
expect giraffe_point(:on_road(:aix, :avignon, 1), none, 0.9) == along(:aix, :avignon, 0.5)
