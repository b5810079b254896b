// The draft's bed, with a button on each square.
import ./art/frame { Frame }
import ./art/layout { center_x, center_y, row_height, square_width, top_y }
import ./art/scene { Scene }
import ./bed { Row }
import ./narration
import ./plan { Plan }
import ./tools { Spot }

// From the pillows down.
const levels: List<Row?> = [none, Row.chest, Row.knees, Row.toes]

pub view Board(plan: Plan, on.choose: Spot) {
  live width = plan.bed.width
  live totals_x = center_x(@width) + 76.0

  <div class="board">
    <svg viewBox={layout.editor_view_box(plan.bed)} role="group" aria-label="The bed">
      <g class="scene" role="img" aria-label={narration.of_picture(plan.bed, plan.start)}>
        <Scene bed={plan.bed} frame={Frame.still(plan.start)} mood={none} is_cat_glaring={false}/>
      </g>
      <g class="legend" aria-hidden="true">
        for column in -1..=@width {
          <text x={center_x(column)} y="-50">"{column + 1}"</text>
        }
        <text x={@totals_x - 28.0} y={top_y(:chest) - 12.0}>"cloth"</text>
      </g>
      for row in Row.all {
        total = plan.start.stripe(row).total()
        <text
          class="total"
          role="img"
          aria-label="The {row.name} stripe has {total.with_noun("square", "squares")} of cloth."
          x={@totals_x}
          y={center_y(row)}
          dy="0.36em"
        >
          "{total}"
        </text>
      }
      <Spots width={@width} on.choose={on.choose(value)}/>
    </svg>
  </div>
}

// Tab stops at one of these, and the arrows move among them.
view Spots(width: Int, on.choose: Spot) {
  var last_column = 0
  var last_level = 0

  fn press(event: KeyEvent, column: Int, level: Int) {
    match event.key {
      "ArrowLeft" => focus(max(column - 1, -1), level)
      "ArrowRight" => focus(min(column + 1, width), level)
      "ArrowUp" => focus(column, max(level - 1, 0))
      "ArrowDown" => focus(column, min(level + 1, levels.size - 1))
      "Enter" | " " => if not event.repeat { on.choose(Spot { column, row: levels[level] }) }
      else => return
    }

    event.prevent_default()
  }

  for level, row in levels key level {
    for column in -1..=width {
      <rect
        id="spot-{level}-{column + 1}"
        class="spot"
        class.floor={row is not none and (column == -1 or column == width)}
        role="button"
        aria-label="Square {column + 1}, {row?.name else "pillows"}"
        tabindex={if (column, level) == (min(@last_column, width), @last_level) { 0 } else { -1 }}
        x={F64(column) * square_width}
        y={top_y(:chest) + F64(level - 1) * row_height}
        width={square_width}
        height={row_height}
        rx="12"
        on.click={on.choose(Spot { column, row })}
        on.keydown={press(event, column, level)}
        on.focus={(@last_column, @last_level) = (column, level)}
      />
    }
  }
}

fn focus(column: Int, level: Int) { Window.focus("spot-{level}-{column + 1}") }
