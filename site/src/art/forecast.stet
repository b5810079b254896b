import ../bed { Bed, Row, Who }
import ../turn { Turn }
import ./figure { resting_mood }
import ./layout { center_x, head_y, row_height, square_width, top_y }
import ./sleeper { Head }

// A faint sketch of where a turn would leave the sleepers and the stripes.
pub view Forecast(bed: Bed, turn: Turn) {
  <g class="forecast">
    for row in Row.all {
      stripe = turn.end.stripe(row)
      if stripe == turn.start.stripe(row) { continue }
      <rect
        class={row.name}
        x={F64(stripe.left) * square_width + 10.0}
        y={top_y(row) + 10.0}
        width={F64(stripe.right - stripe.left + 1) * square_width - 20.0}
        height={row_height - 20.0}
        rx="12"
      />
    }
    for who in Who.all {
      column = turn.end.column(who)
      if column == turn.start.column(who) { continue }
      <g class={who.name} transform="translate({center_x(column)} {head_y})">
        <Head who={who} mood={resting_mood(bed, turn.end, who)}/>
      </g>
    }
  </g>
}
