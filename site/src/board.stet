// The draft's bed, with a button on each square.
import ./art/frame { Frame }
import ./art/layout { center_x, center_y, row_height, square_width, top_y }
import ./art/scene { Scene }
import ./bed { Row }
import ./narration
import ./plan { Plan }
import ./tools { Spot }

// From the pillows down.
const levels: List<Row?> = [none, Row.chest, Row.knees, Row.toes]

pub view Board(plan: Plan, on.choose: Spot) {
  live width = plan.bed.width
  live totals_x = center_x(@width) + 76.0

  <div class="board">
    <svg viewBox={layout.editor_view_box(plan.bed)} role="group" aria-label="The bed">
      <g class="scene" role="img" aria-label={narration.of_picture(plan.bed, plan.start)}>
        <Scene bed={plan.bed} frame={Frame.still(plan.start)} mood={none} is_cat_glaring={false}/>
      </g>
      <g class="legend" aria-hidden="true">
        for column in -1..=@width {
          <text x={center_x(column)} y="-50">"{column + 1}"</text>
        }
        <text x={@totals_x - 28.0} y={top_y(:chest) - 12.0}>"cloth"</text>
      </g>
      for row in Row.all {
        total = plan.start.stripe(row).total()
        <text
          class="total"
          role="img"
          aria-label="The {row.name} stripe has {total.with_noun("square", "squares")} of cloth."
          x={@totals_x}
          y={center_y(row)}
          dy="0.36em"
        >
          "{total}"
        </text>
      }
      for level, row in levels key level {
        for column in -1..=@width {
          <rect
            class="spot"
            class.floor={row is not none and (column == -1 or column == @width)}
            role="button"
            aria-label="Square {column + 1}, {row?.name else "pillows"}"
            x={F64(column) * square_width}
            y={top_y(:chest) + F64(level - 1) * row_height}
            width={square_width}
            height={row_height}
            rx="12"
            tabindex="0"
            on.click={on.choose(Spot { column, row })}
          />
        }
      }
    </svg>
  </div>
}
