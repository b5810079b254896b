// Ada and Otto. Each is drawn along the line x = 0, and their heads around the origin.
import ../bed { Who }
import ./ink { Ink, Shape }

pub type Mood = cold | snug | straining | startled | dazed | beaming

pub view Body(who: Who) {
  <Feet/>
  match who {
    :ada => {
      <Ink width={10} strokes="-13,310 -16,360 -13,408 / 13,310 16,360 13,408"/>
      <Shape
        width={11}
        outline="-10,110 -30,134 -26,210 -37,312 0,322 37,312 26,210 30,134 10,110"
      />
      <Ink width={9} strokes="-30,140 -30,190 6,172 / 30,140 31,204 -6,196"/>
      <Ink width={11} strokes="-12,240 -11,241 / 12,262 13,263 / -14,286 -13,287 / 16,298 17,299"/>
    }
    :otto => {
      <Shape
        width={11}
        outline="-10,110 -33,134 -37,220 -29,310 -28,394 0,398 28,394 29,310 37,220 33,134 10,110"
      />
      <Ink width={8} strokes="0,396 1,330 0,262 / -34,244 0,252 34,244"/>
      <Ink width={11} strokes="-28,152 0,157 30,152 / -31,182 0,188 33,182 / -32,212 0,219 34,212"/>
    }
  }
}

pub view Feet() {
  for flip in [-1, 1] {
    <g class="foot" transform="translate({flip * 14} 404) scale({flip} 1)">
      <Shape width={6} outline="-7,0 -9,20 -6,38 10,38 22,29 13,14 7,0"/>
      <Ink width={9} strokes="-3,45 -3,42 / 7,45 6,42 / 16,42 14,39 / 24,36 22,34"/>
    </g>
  }
}

// `angle` is how far the head has turned about the spine, in radians. The face slides around it.
pub view Head(who: Who, mood: Mood, angle: F64 = 0.0) {
  if who == :ada {
    <Ink width={22} strokes="0,-36 -30,-26 -41,6 -44,40 / 0,-36 30,-26 41,6 46,38"/>
    <Ink width={34} strokes="-3,-52 4,-53 9,-48"/>
  }
  <Shape width={9} outline="-8,-37 -32,-22 -36,10 -18,36 14,37 35,12 32,-20 10,-37 -8,-36"/>
  if angle.cos() > 0.0 {
    <g transform="translate({angle.sin() * 26.0} 0) scale({angle.cos()} 1)">
      <Face mood={mood}/>
      if who == :otto {
        <Ink width={9} strokes="-2,11 -11,12 -21,17 / 2,11 11,12 21,17"/>
      }
    </g>
  } else if who == :ada {
    <circle class="ink" r="35"/>
  } else {
    <Ink width={20} strokes="-28,4 0,18 32,2"/>
  }
  match who {
    :ada => <Ink width={15} strokes="8,-33 -12,-24 -32,-10 / 10,-33 24,-24 33,-10"/>
    :otto => <Ink
      width={7}
      strokes="-8,-36 -12,-48 -22,-54 / 2,-37 3,-50 -2,-60 / 11,-35 17,-46 27,-49"
    />
  }
}

view Face(mood: Mood) {
  <Ink class="face {mood.name}" width={5.5} strokes="{eyes(mood)} / {mouth(mood)}"/>
}

table eyes(mood: Mood) -> Str {
  :cold      => "-23,-6 -6,-7 / 23,-6 6,-7 / -13,-1 -13,-6 / 13,-1 13,-6"
  :snug      => "-23,-4 -14,2 -6,-4 / 23,-4 14,2 6,-4"
  :straining => "-22,-11 -7,-3 / -22,2 -7,-3 / 22,-11 7,-3 / 22,2 7,-3"
  :startled  => "-13,-13 -21,-5 -13,3 -6,-5 -13,-13 / 13,-13 21,-5 13,3 6,-5 13,-13"
  :dazed     => "-20,-10 -8,2 / -8,-10 -20,2 / 20,-10 8,2 / 8,-10 20,2"
  :beaming   => "-22,0 -14,-8 -6,0 / 22,0 14,-8 6,0"
}

table mouth(mood: Mood) -> Str {
  :cold or :dazed => "-11,25 -5,21 0,26 5,21 11,25"
  :snug           => "-7,22 0,26 8,22"
  :straining      => "-9,25 0,22 10,25"
  :startled       => "0,17 -6,24 0,31 6,24 0,17"
  :beaming        => "-15,18 -7,27 7,27 15,18"
}
