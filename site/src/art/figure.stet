// A sleeper in their place. They're drawn in two layers, with the flat blanket in between.
import ../bed { Bed, Row, Side, Who }
import ../position { Position }
import ./blanket { Cocoon, Fist, has_tag_below_feet }
import ./frame { Frame }
import ./ink { Ink }
import ./layout { center_y, head_y, top_y }
import ./sleeper { Body, Feet, Head, Mood }

pub view UnderBlanket(bed: Bed, frame: Frame, who: Who) {
  // A body looks narrower while it's on its side.
  live girth = 0.8 + 0.2 * (2.0 * frame.angle(who)).cos()

  <g class.icy={bed.cold_feet == who} transform="{placement(bed, frame, who)} scale({@girth} 1)">
    <Body who={who}/>
  </g>
}

pub view OverBlanket(bed: Bed, frame: Frame, who: Who, mood: Mood) {
  live position = frame.nearest()

  <g
    class="sleeper {who.name}"
    class.icy={bed.cold_feet == who}
    transform={placement(bed, frame, who)}
  >
    if @position.stripe(:toes).wraps_on(who) > 0 { <Feet/> }
    for row in Row.all { <Covering position={@position} who={who} row={row}/> }
    if bed.cold_feet == who {
      is_crowded = has_tag_below_feet(@position, who)
      <g
        class="snowflake"
        transform={if is_crowded { "translate(0 523) scale(0.64)" } else { "translate(0 486)" }}
      >
        <circle r="25"/>
        <Ink width={6} strokes="0,-17 0,18 / -15,-9 15,9 / 15,-9 -15,9"/>
      </g>
    }
    <g transform="translate(0 {head_y}) scale({1.0 + 0.35 * frame.height(who)})">
      <Head who={who} mood={mood} angle={frame.angle(who)}/>
    </g>
  </g>
}

fn placement(bed: Bed, frame: Frame, who: Who) -> Text {
  sprawl = if frame.nearest().has_fallen(bed, who) { 7.0 } else { 0.0 }
  lean = 6.0 * frame.height(who) * F64(frame.squares_moved(who))
  "translate({frame.sleeper_x(who)} 0) rotate({sprawl + lean} 0 {center_y(:knees)})"
}

pub fn natural_mood(bed: Bed, frame: Frame, who: Who) -> Mood {
  if frame.is_thrown(who) { return :startled }
  if frame.squares_moved(who) != 0 { :straining } else { resting_mood(bed, frame.nearest(), who) }
}

pub fn resting_mood(bed: Bed, position: Position, who: Who) -> Mood {
  if position.has_fallen(bed, who) { return :dazed }
  if position.is_snug(who) { :snug } else { :cold }
}

view Covering(position: Position, who: Who, row: Row) {
  stripe = position.stripe(row)

  <g class={row.name} transform="translate(0 {top_y(row)})">
    if stripe.unwinding(who) is some(side) {
      <Cocoon row={row} count={stripe.wraps_on(who)} unwinding={side}/>
    } else {
      for side in Side.all {
        if stripe.edge(side) == position.column(who) {
          <g transform="scale({side.step} 1)"><Fist/></g>
        }
      }
    }
    if not position.is_warm(who, row) {
      <path class="shiver" d="M-48 66 l-6 8 l7 8 l-7 8 l6 8 M48 66 l6 8 l-7 8 l7 8 l-6 8"/>
    }
  </g>
}
