import ./brush

pub view Ink(width: F64, strokes: Str, ...path) {
  <path class="ink" d={brush.strokes(strokes, width)} .../>
}

// One stroke, with what it encloses filled in so that it hides whatever's beneath.
pub view Shape(width: F64, outline: Str, ...g) {
  <g ...>
    <path class="wash" d={brush.area(outline)}/>
    <Ink width={width} strokes={outline}/>
  </g>
}
