import ../bed { Bed, Row }
import ./ink { Ink, Shape }
import ./layout { center_x, mattress_height, row_height, square_width, top_y }

pub view Furniture(bed: Bed) {
  if bed.gap is some(gap) {
    <g class="gap" transform="translate({center_x(gap)} 0)">
      <Ink width={44} strokes="-22,6 -20,240 -24,484 / 22,486 20,250 24,8 / 0,14 2,260 0,478"/>
    </g>
    <Mattress first={0} columns={gap}/>
    <Mattress first={gap + 1} columns={bed.width - gap - 1}/>
  } else {
    <Mattress first={0} columns={bed.width}/>
  }
}

view Mattress(first: Int, columns: Int) {
  width = F64(columns) * square_width
  (middle, foot) = (width / 2.0, mattress_height)

  <g class="mattress" transform="translate({F64(first) * square_width} 0)">
    <rect class="sheet" width={width} height={foot}/>
    if columns > 4 {
      <Pillow left={22.0} right={middle - 16.0}/>
      <Pillow left={middle + 16.0} right={width - 22.0}/>
    } else {
      <Pillow left={22.0} right={width - 22.0}/>
    }
    for column in 1..columns {
      <path class="grid" d="M{F64(column) * square_width} 8 V{foot}"/>
    }
    for row in Row.all { <path class="grid" d="M0 {top_y(row)} H{width}"/> }
    <path class="grid" d="M0 {top_y(:toes) + row_height} H{width}"/>
    <Ink width={13} strokes="-4,0 -7,160 -3,330 -6,{foot + 8.0}"/>
    <Ink
      width={13}
      strokes="{width + 5.0},{foot} {width + 7.0},300 {width + 3.0},140 {width + 6.0},0"
    />
    <Ink width={17} strokes="-14,{foot} {middle},{foot + 5.0} {width + 20.0},{foot}"/>
    <Ink width={32} strokes="-14,-6 {middle * 0.6},-17 {middle * 1.4},-16 {width + 22.0},-5"/>
    <Ink width={4} strokes="{middle * 0.9},-39 {middle * 1.5},-35 {width + 4.0},-22"/>
  </g>
}

view Pillow(left: F64, right: F64) {
  middle = (left + right) / 2.0
  top = "{left},24 {middle},26 {right - 14.0},22 {right - 2.0},32 {right - 5.0},66"
  bottom = "{right - 2.0},100 {right - 16.0},112 {middle},109 {left + 16.0},112 {left + 2.0},102"

  <Shape class="pillow" width={5} outline="{top} {bottom} {left + 6.0},66 {left + 2.0},20"/>
}

// It's drawn over the blanket, so that it can't be hidden. It leaves half its square to any folds.
pub view Spring(is_beside_folds: Bool = false) {
  (x, girth) = if is_beside_folds { (28, 0.68) } else { (0, 1.0) }

  <g class="spring" transform="translate({x} -3) scale({girth} 0.86)">
    // At that size, it would be lost among the stitches and strain lines.
    if is_beside_folds {
      <rect class="sheet" x="-31" y="-54" width="65" height="104" rx="20"/>
    }
    <Shape width={4} outline="-30,34 -14,24 0,28 16,22 31,35 14,46 0,43 -16,47 -30,34"/>
    <Ink
      width={9}
      strokes="0,36 22,22 0,10 -20,18 0,22 23,2 2,-12 -19,-4 2,0 25,-20 4,-34 -17,-26 4,-22 24,-46"
    />
  </g>
}
