// Puts the whole picture together, from the bottom layer up.
import ../bed { Bed, Row, Who }
import ../position { Position }
import ./blanket { Cloth, FoldPlace, FoldTag, Pleats, Strain, Thread, has_tag_below_feet }
import ./brush
import ./figure { OverBlanket, UnderBlanket, natural_mood }
import ./frame { Frame }
import ./furniture { Furniture, Spring }
import ./guests { Cat, Toddler }
import ./layout { center_x, center_y, head_y, top_y }
import ./sleeper { Mood }

// With a `mood`, both sleepers wear it, whatever's happening to them.
pub view Scene(bed: Bed, frame: Frame, mood: Mood?, is_cat_glaring: Bool) {
  live position = frame.nearest()

  <Furniture bed={bed}/>
  for who in Who.all {
    if @position.has_fallen(bed, who) { <Splat column={@position.column(who)}/> }
  }
  for who in Who.all { <UnderBlanket bed={bed} frame={frame} who={who}/> }
  <Seam frame={frame} upper={:chest} lower={:knees}/>
  <Seam frame={frame} upper={:knees} lower={:toes}/>
  for row in Row.all { <FlatStripe bed={bed} frame={frame} row={row}/> }
  if bed.spring is some(column) {
    <g transform="translate({center_x(column)} {center_y(:knees)})">
      <Spring is_beside_folds={@position.stripe(:knees).folds_at(column) > 0}/>
    </g>
  }
  for who in Who.all {
    <OverBlanket bed={bed} frame={frame} who={who} mood={mood else natural_mood(bed, frame, who)}/>
  }
  if bed.cat is some(cat) {
    <g transform="translate({center_x(cat.column)} {center_y(cat.row)})">
      <Cat is_glaring={is_cat_glaring}/>
    </g>
  }
  if frame.toddler_x() is some(x) {
    <g class="pip" transform="translate({x} {head_y})"><Toddler/></g>
  }
  for row in Row.all { <FoldTags bed={bed} position={@position} row={row}/> }
}

view Splat(column: Int) {
  <g class="splat" transform="translate({center_x(column)} {center_y(:knees)}) scale(0.8 1)">
    <path class="ink" d={brush.splat(220.0)}/>
  </g>
}

view Seam(frame: Frame, upper: Row, lower: Row) {
  left = min(frame.edge_x(upper, :right), frame.edge_x(lower, :right))
  right = max(frame.edge_x(upper, :left), frame.edge_x(lower, :left))

  if left < right {
    <g transform="translate(0 {top_y(lower)})"><Thread left={left} right={right}/></g>
  }
}

view FlatStripe(bed: Bed, frame: Frame, row: Row) {
  stripe = frame.nearest().stripe(row)

  <g class="stripe {row.name}" transform="translate(0 {top_y(row)})">
    <Cloth left={frame.edge_x(row, :left)} right={frame.edge_x(row, :right)}/>
    if frame.nearest().is_strained(bed, row) {
      <Strain left={frame.sleeper_x(:ada)} right={frame.sleeper_x(:otto)}/>
    }
    for column in stripe.left..=stripe.right {
      if stripe.folds_at(column) == 0 { continue }
      <g transform="translate({center_x(column)} 0)">
        <Pleats
          count={stripe.folds_at(column)}
          place={fold_place(bed, frame.nearest(), row, column)}
        />
      </g>
    }
  </g>
}

// These go on top, since a wrapped sleeper can hide the folds in their square.
view FoldTags(bed: Bed, position: Position, row: Row) {
  stripe = position.stripe(row)

  for column in stripe.left..=stripe.right {
    if stripe.folds_at(column) == 0 { continue }
    <g transform="translate({center_x(column)} {top_y(row)})">
      <FoldTag count={stripe.folds_at(column)} place={fold_place(bed, position, row, column)}/>
    </g>
  }
}

fn fold_place(bed: Bed, position: Position, row: Row, column: Int) -> FoldPlace {
  if row == :knees and bed.spring == column { return :beside_spring }
  sleeper = Who.all.first_where(who => position.column(who) == column) else return :middle
  if row == :toes and has_tag_below_feet(position, sleeper) { :under_feet } else { :middle }
}
