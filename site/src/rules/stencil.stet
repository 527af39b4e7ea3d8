// A stencil is a shape cut from paper: a few closed outlines, where one inside another is a hole.
import math { tau }

const curve_steps = 10
const circle_steps = 32

pub data Point { x: F64, y: F64 }
pub data Stencil { outlines: List<List<Point>> }

// Reads outlines that are separated by slashes. Each is a circle, written "x,y,radius", or else a
// list of corners, written "x,y". A "~x,y" between two corners bends their edge toward that point.
pub fn Stencil.parse(text: Str) -> Stencil {
  Stencil { outlines: text.split('/').list().map(outline => parse_outline(outline)) }
}

fn parse_outline(text: Str) -> List<Point> {
  var points = List<Point>()
  var bend: Point? = none
  for word in text.words() {
    numbers = parse_numbers(word.strip_prefix("~") else word)
    point = Point { x: numbers[0], y: numbers[1] }
    if numbers.get(2) is some(radius) { return circle(point, radius) }
    if word.starts_with("~") {
      bend = point
    } else if bend.take() is some(toward) {
      points.append(curve(points[points.size - 1], toward, point))
    } else {
      points.push(point)
    }
  }

  points
}

fn parse_numbers(word: Str) -> List<F64> {
  word.split(',').list().map(part => part.to_float() else panic("a stencil has a bad number"))
}

fn circle(center: Point, radius: F64) -> List<Point> {
  List.filled_by(circle_steps, step => {
    angle = tau * F64(step) / F64(circle_steps)
    Point { x: center.x + radius * angle.cos(), y: center.y + radius * angle.sin() }
  })
}

// The points of a quadratic Bézier curve, after its first.
fn curve(from: Point, toward: Point, to: Point) -> List<Point> {
  List.filled_by(curve_steps, step => {
    share = F64(step + 1) / F64(curve_steps)
    between(between(from, toward, share), between(toward, to, share), share)
  })
}

fn between(from: Point, to: Point, share: F64) -> Point {
  Point { x: from.x + (to.x - from.x) * share, y: from.y + (to.y - from.y) * share }
}

// The stretches of paper along a level line, from left to right.
pub fn Stencil.spans_at(self, y: F64) -> List<(F64, F64)> {
  var crossings = List<F64>()
  for outline in @outlines {
    for i, from in outline {
      to = outline[(i + 1) % outline.size]
      if (from.y <= y) != (to.y <= y) {
        crossings.push(between(from, to, (y - from.y) / (to.y - from.y)).x)
      }
    }
  }

  crossings.sort_with((a, b) => a < b)
  List.filled_by(crossings.size / 2, i => (crossings[2 * i], crossings[2 * i + 1]))
}
