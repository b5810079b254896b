// Puts the whole picture together, from the bottom layer up.
import ../bed { Bed, Row, Side, Who }
import ../position { Position }
import ./blanket { Cloth, Cocoon, Fist, FoldTag, Pleats, Strain, Thread }
import ./furniture { Furniture, Spring }
import ./guests { Cat, Toddler }
import ./ink { Ink }
import ./layout { center_x, center_y, head_y, square_width, top_y }
import ./sleeper { Body, Feet, Head }

const half_square = square_width / 2.0

pub view Scene(bed: Bed, position: Position) {
  <Furniture bed={bed}/>
  for who in Who.all {
    <g class.icy={bed.cold_feet == who} transform="translate({center_x(position.column(who))} 0)">
      <Body who={who}/>
    </g>
  }
  for row in Row.all { <FlatStripe position={position} row={row}/> }
  if bed.spring is some(column) { <Spring column={column}/> }
  for who in Who.all { <Sleeper bed={bed} position={position} who={who}/> }
  for row in Row.all { <FoldTags position={position} row={row}/> }
  if bed.cat is some(cat) {
    <g transform="translate({center_x(cat.column)} {center_y(cat.row)})">
      <Cat is_glaring={false}/>
    </g>
  }
  if position.toddler is some(column) {
    <g transform="translate({center_x(column) + half_square} {head_y})"><Toddler/></g>
  }
}

view FlatStripe(position: Position, row: Row) {
  stripe = position.stripe(row)

  <g class="stripe {row.name}" transform="translate(0 {top_y(row)})">
    if row != :chest {
      above = position.stripes[Int(row) - 1]
      (from, to) = (min(above.right, stripe.right), max(above.left, stripe.left))
      if to - from > 1 {
        <Thread left={center_x(from) + half_square} right={center_x(to) - half_square}/>
      }
    }
    <Cloth left={center_x(stripe.left) - half_square} right={center_x(stripe.right) + half_square}/>
    if position.is_stretched(row) {
      <Strain left={center_x(position.column(:ada))} right={center_x(position.column(:otto))}/>
    }
    for column in stripe.left..=stripe.right {
      if stripe.folds_at(column) == 0 { continue }
      <g transform="translate({center_x(column)} 0)"><Pleats count={stripe.folds_at(column)}/></g>
    }
  </g>
}

// These go on top, since a wrapped sleeper can hide the folds in their square.
view FoldTags(position: Position, row: Row) {
  stripe = position.stripe(row)

  for column in stripe.left..=stripe.right {
    if stripe.folds_at(column) == 0 { continue }
    <g transform="translate({center_x(column)} {top_y(row)})">
      <FoldTag count={stripe.folds_at(column)}/>
    </g>
  }
}

// The parts of a sleeper that show above the blanket.
view Sleeper(bed: Bed, position: Position, who: Who) {
  <g
    class="sleeper {who.name}"
    class.icy={bed.cold_feet == who}
    transform="translate({center_x(position.column(who))} 0)"
  >
    if position.stripe(:toes).wraps_on(who) > 0 { <Feet/> }
    for row in Row.all { <Covering position={position} who={who} row={row}/> }
    if bed.cold_feet == who {
      <g class="snowflake" transform="translate(0 486)">
        <circle r="25"/>
        <Ink width={6} strokes="0,-17 0,18 / -15,-9 15,9 / 15,-9 -15,9"/>
      </g>
    }
    <g transform="translate(0 {head_y})">
      <Head who={who} mood={if position.is_snug(who) { :snug } else { :cold }}/>
    </g>
  </g>
}

view Covering(position: Position, who: Who, row: Row) {
  stripe = position.stripe(row)

  <g class={row.name} transform="translate(0 {top_y(row)})">
    if stripe.wraps_on(who) > 0 {
      <Cocoon row={row} wraps={stripe.wraps.get(who)}/>
    } else {
      for side in Side.all {
        if stripe.edge(side) == position.column(who) {
          <g transform="scale({side.step} 1)"><Fist/></g>
        }
      }
    }
    if not position.is_warm(who, row) {
      <path class="shiver" d="M-48 66 l-6 8 l7 8 l-7 8 l6 8 M48 66 l6 8 l-7 8 l7 8 l-6 8"/>
    }
  </g>
}
