// The blanket, drawn so that each square, fold and wrap can be counted.
import ../bed { Row, Side, Who }
import ../position { Position }
import ./brush
import ./ink { Ink, Shape }
import ./layout { row_height, square_width }

// The flat part of a stripe, between two x's, with its top at y = 0.
pub view Cloth(left: F64, right: F64) {
  (top, bottom) = (wavy_line(left, right, 0.0), wavy_line(right, left, row_height))
  squares = ((right - left) / square_width).round().to_int_clamped(1, 99)
  spacing = (right - left) / F64(squares)

  <path class="cloth" d="M{top} {right + 4.0},55 {bottom} {left - 4.0},55Z"/>
  for square in 0..squares {
    <g class="patch" transform="translate({left + F64(square) * spacing} 0)">
      if square > 0 { <path class="stitch" d="M0 10 V102"/> }
      <path class="knit" d="M{spacing / 2.0 - 9.0} 40 l9 11 l9 -11 m-18 18 l9 11 l9 -11"/>
    </g>
  }
  <Ink width={6} strokes="{top} / {bottom}"/>
  <Ink
    width={10}
    strokes="{left},0 {left - 4.0},55 {left},110 / {right},110 {right + 4.0},55 {right},0"
  />
}

fn wavy_line(from: F64, to: F64, y: F64) -> Text {
  points = List.filled_by(7, index => {
    x = from + (to - from) * F64(index) / 6.0
    "{x.to_fixed(1)},{(y + 2.5 * (x / 70.0 + y).sin()).to_fixed(1)}"
  })

  points.join(" ")
}

// What else is on a square decides where its pleats and their tag go.
pub table FoldPlace | x: F64 | width: F64 | tag_y: Int {
  middle            | 0.0    | 76.0       | 10
  beside_spring     | -27.0  | 30.0       | 10
  under_feet        | 0.0    | 76.0       | 131
}

// A pleat for each fold in one square.
pub view Pleats(count: Int, place: FoldPlace = :middle) {
  spacing = min(26.0, place.width / F64(count))

  // Thicker lines would run together in a deep heap beside the spring.
  ink = min(6.0, 0.6 * spacing)

  for index in 0..count {
    x = place.x + (F64(index) - F64(count - 1) / 2.0) * spacing
    <g class="fold" transform="translate({x} 0)">
      <Shape width={ink} outline="-6,112 -12,78 -5,40 -10,2 2,-7 12,4 14,42 8,80 10,112"/>
    </g>
  }
}

// The toes' roll is too short for two tags, so the one for any folds there goes below the feet.
pub fn has_tag_below_feet(position: Position, who: Who) -> Bool {
  toes = position.stripe(:toes)
  toes.wraps_on(who) > 0 and toes.folds_at(position.column(who)) > 0
}

pub view FoldTag(count: Int, place: FoldPlace) {
  <g class="tag fold-tag" transform="translate({place.x} {place.tag_y})">
    <TagCard/>
    <text y="0.36em">"+{count}"</text>
  </g>
}

// It's measured in ems, so that it grows with the type on a small screen.
view TagCard() {
  <rect x="-0.9em" y="-0.55em" width="1.8em" height="1.1em" rx="0.45em"/>
}

// A band for each wrap, and a tag with their number and the way to roll to unwind them. The toes'
// roll is short, since they poke out of it.
pub view Cocoon(row: Row, count: Int, unwinding: Side) {
  x = 37 + 3 * count
  foot = if row == :toes { 62 } else { 110 }
  flip = unwinding.step

  <g class="cocoon">
    <Shape
      width={10}
      outline="{-x},6 {-x - 6},{foot / 2} {-x},{foot - 6} 0,{foot + 2} {x},{foot - 6} {x + 6},{foot / 2} {x},6 0,0 {-x},6"
    />
    for band in 0..count {
      y = foot * (band + 1) / (count + 1)
      <path
        class="band"
        d={brush.strokes("{4 - x},{y - 6 * flip} 0,{y + 3} {x - 2},{y + 6 * flip}", 8.0)}
      />
    }
    <g class="tag" transform="translate(0 {foot / 2 + 2})">
      <TagCard/>
      <text x="{-0.38 * F64(flip)}em" y="0.36em">"{count}"</text>
      <path class="unwind" transform="scale({flip} 1)" d="M3 0 H18 m-6 -7 l7 7 l-7 7"/>
    </g>
  </g>
}

// A fist around the stripe's edge, which is to its right.
pub view Fist() {
  <g class="fist">
    <Shape width={5} outline="32,44 46,38 59,44 61,56 58,68 45,73 32,66 30,54 33,43"/>
    <Ink width={3.5} strokes="31,50 44,50 / 31,60 44,61"/>
  </g>
}

// Lines of strain between two x's.
pub view Strain(left: F64, right: F64) {
  <path class="strain" d="M{left} 22 H{right} M{left} 88 H{right}"/>
}

// A thread that still joins two stripes, which have been pulled clear of each other.
pub view Thread(left: F64, right: F64) {
  <path
    class="thread"
    d="M{left} 0 Q{(left + right) / 2.0} 16 {right} 0 Q{(left + right) / 2.0} -12 {left} 0"
  />
}
