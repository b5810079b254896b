// Turns a few points into the outline of a brush stroke, which lands fat and lifts off thin.
// Points are written as in an SVG polyline, "0,0 10,5", and a slash starts another stroke.
import math { pi, tau }

data Point { x: F64, y: F64 }
Point is vector

const samples_per_span = 8

// Path data for strokes that are about `width` across at their fattest.
pub fn strokes(text: Str, width: F64) -> Text {
  text.split('/').list().map(part => outline(smooth(parse(part)), width)).join("")
}

// Path data for the area that a stroke encloses.
pub fn area(text: Str) -> Text { polygon(smooth(parse(text))) }

// Path data for a splat of ink around the origin, with droplets thrown from its longest arms.
pub fn splat(radius: F64) -> Text {
  arms = 17
  var rim = List<Point>(), droplets = ""
  for arm in 0..arms {
    angle = tau * (F64(arm) + 0.4 * noise(arm + 40)) / F64(arms)
    reach = radius * (0.75 + 0.75 * noise(arm))
    rim.push(polar(angle - 0.17, radius * (0.56 + 0.12 * noise(arm + 20))))
    rim.extend([polar(angle - 0.03, reach * 0.8), polar(angle - 0.04, reach)])
    rim.extend([polar(angle + 0.04, reach), polar(angle + 0.03, reach * 0.8)])
    droplets += blot(polar(angle, reach * 1.17), radius * (0.02 + 0.05 * noise(arm + 60)))
    droplets += blot(polar(angle + 0.15, reach * 1.4), radius * 0.03 * noise(arm + 80))
  }

  polygon(smooth(rim + [rim[0]])) + droplets
}

// A number from 0 to 1 that looks random, but is the same each time that it's drawn.
pub fn noise(seed: Int) -> F64 { ((F64(seed) * 12.9898).sin() * 43758.5453).floor_mod(1.0) }

fn parse(text: Str) -> List<Point> {
  text.words().list().map(word => parse_point(word) else panic("a point is written as x,y"))
}

fn parse_point(word: Str) -> Point? {
  (x, some(y)) = word.cut(',') else return none
  Point { x: try x.to_float(), y: try y.to_float() }
}

// Samples a Catmull-Rom spline, which passes through every point.
fn smooth(points: [Point]) -> List<Point> {
  last = points.size - 1
  var curve = List<Point>()
  for span in 0..last {
    (a, b) = (points[max(span - 1, 0)], points[span])
    (c, d) = (points[span + 1], points[min(span + 2, last)])
    for sample in 0..samples_per_span {
      t = F64(sample) / F64(samples_per_span)
      bend = a * 2.0 - b * 5.0 + c * 4.0 - d + ((b - c) * 3.0 + d - a) * t
      curve.push(b + (c - a + bend * t) * (t / 2.0))
    }
  }

  curve + [points[last]]
}

fn outline(curve: [Point], width: F64) -> Text {
  last = curve.size - 1
  var one_side = List<Point>(), other_side = List<Point>(), caps = ""
  for index, point in curve {
    heading = curve[min(index + 1, last)] - curve[max(index - 1, 0)]
    wobble = 0.09 * (point.x * 0.07 + point.y * 0.05).sin()
    radius = width / 2.0 * (pressure(F64(index) / F64(last)) + wobble)
    offset = polar(heading.y.atan2(heading.x) - pi / 2.0, radius)
    one_side.push(point + offset)
    other_side.push(point - offset)
    if index == 0 or index == last { caps += blot(point, radius) }
  }

  polygon(one_side + other_side.reversed()) + caps
}

fn pressure(along: F64) -> F64 { 0.75 + 0.45 * (along * pi).sin() - 0.45 * along }

fn polar(angle: F64, length: F64) -> Point { Point { x: angle.cos(), y: angle.sin() } * length }

fn blot(center: Point, radius: F64) -> Text {
  polygon(List.filled_by(12, corner => center + polar(tau * F64(corner) / 12.0, radius)))
}

fn polygon(points: [Point]) -> Text {
  "M" + points.map(point => "{point.x.to_fixed(1)},{point.y.to_fixed(1)}").join(" ") + "Z"
}

test "a smoothed line passes through its points" {
  points = parse("0,0 10,-5 30,2.5")
  curve = smooth(points)
  expect [curve[0], curve[samples_per_span], curve[2 * samples_per_span]] == points
}
