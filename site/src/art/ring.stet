// What turns the bed into a wrestling ring, and the sun that comes up afterward.
import ../bed { Bed }
import ./brush { noise }
import ./ink { Ink, Shape }
import ./layout { mattress_height, mattress_width }

pub view Ring(bed: Bed) {
  (width, foot) = (mattress_width(bed), mattress_height)

  <g class="ring">
    for side, x in [-92.0, width + 92.0] key side { <Crowd x={x}/> }
    for rope, gap in [8.0, 22.0, 36.0] key rope {
      <rect
        class="rope"
        class.middle={rope == 1}
        x={-gap}
        y={-gap}
        width={width + 2.0 * gap}
        height={foot + 2.0 * gap}
        rx="20"
      />
    }
    for side, x in [-20.0, width + 20.0] key side {
      for end, y in [-20.0, foot + 20.0] key end { <circle class="post" cx={x} cy={y} r="27"/> }
    }
  </g>
}

// The sheep that nobody got round to counting.
view Crowd(x: F64) {
  for seat in 0..5 {
    <g transform="translate({x + 24.0 * noise(seat + 1) - 12.0} {45 + seat * 100})">
      <g class="fan" style.animation-delay="{seat * -70}ms">
        <Puff/>
        <Ink width={30} strokes="0,-6 0,4 0,14"/>
        <Ink width={10} strokes="-8,-10 -26,-6 / 8,-10 26,-6"/>
        <g class="highlight"><Ink width={8} strokes="-6,-4 -6,-3 / 6,-4 6,-3"/></g>
      </g>
    </g>
  }
}

view Puff() {
  <path
    class="puff"
    d="M-30 -12 A15 15 0 0 1 -8 -28 A15 15 0 0 1 19 -24 A15 15 0 0 1 32 0 A15 15 0 0 1 18 24 A15 15 0 0 1 -9 28 A15 15 0 0 1 -30 12 A13 13 0 0 1 -30 -12Z"
  />
}

// More arms than anyone has, in a cloud of dust, around a sleeper on the line x = 0.
pub view Scuffle() {
  for limb in 0..6 {
    side = if limb % 2 == 0 { -1 } else { 1 }
    <g transform="translate({side * 30} {165 + limb * 50}) scale({side} 1)">
      <g class="flail" style.animation-delay="{limb * -53}ms">
        <Ink width={17} strokes="0,0 38,10 72,-12"/>
        <Shape width={6} outline="64,-14 70,-30 88,-30 94,-14 82,-2 68,-5 64,-14"/>
        <path
          class="star"
          d="M112 -56 l6 14 l15 1 l-11 10 l4 15 l-14 -8 l-13 8 l3 -15 l-11 -10 l15 -1Z"
        />
      </g>
      <g class="dust" style.animation-delay="{limb * -90}ms"><Puff/></g>
    </g>
  }
}

pub view Sunrise(bed: Bed) {
  <g transform="translate({mattress_width(bed) / 2.0} {mattress_height / 2.0})">
    <g class="sunbeams">
      for beam in 0..18 {
        <path transform="rotate({beam * 20})" d="M0 0 L2400 -190 V190Z"/>
      }
    </g>
  </g>
}
