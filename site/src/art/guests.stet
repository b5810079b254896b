// The others who get into the bed. Each is drawn around the origin.
import ./ink { Ink, Shape }

pub view Cat(is_glaring: Bool) {
  <g class="cat" class.glaring={is_glaring}>
    <Shape width={8} outline="-30,-10 -8,-34 24,-32 41,-6 32,24 0,32 -28,20 -30,-10"/>
    <Ink class="tail" width={15} strokes="36,10 30,38 0,47 -34,42"/>
    <path
      class="ink"
      d="M-45 -8 L-47 -42 L-26 -26 L-16 -27 L0 -46 L5 -10 Q4 18 -20 18 Q-45 18 -45 -8Z"
    />
    <g class="highlight">
      if is_glaring {
        <Ink width={11} strokes="-34,-9 -26,-4 / -6,-10 -14,-4"/>
      } else {
        <Ink width={4} strokes="-37,-7 -31,-2 -25,-6 / -15,-6 -9,-2 -3,-8"/>
      }
      <Ink width={3} strokes="-22,5 -20,8 -17,5 / 9,-16 8,8 -6,22 / 28,22 14,34 -16,34"/>
    </g>
  </g>
}

pub view Toddler() {
  <g class="toddler">
    <Ink width={11} strokes="-20,-14 -22,-36 -38,-50 / -20,14 -10,34 -22,48"/>
    <Ink width={17} strokes="34,-9 62,-24 90,-20 / 34,9 60,22 86,26"/>
    <Ink width={13} strokes="90,-18 94,-34 / 86,28 94,14"/>
    <Shape width={8} outline="-36,-12 -10,-23 30,-23 46,0 30,23 -10,23 -36,12"/>
    <Ink width={7} strokes="-10,0 -9,1 / 6,0 7,1 / 22,0 23,1"/>
    <Shape width={8} outline="-88,-6 -76,-26 -50,-27 -34,0 -50,27 -76,26 -88,4 -87,-8"/>
    <Ink width={4.5} strokes="-68,-17 -63,-11 -68,-5 / -68,5 -63,11 -68,17 / -51,-6 -47,0 -51,6"/>
    <Ink width={5} strokes="-86,0 -98,-4 -98,-15 -90,-14"/>
  </g>
}
