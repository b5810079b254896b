import widgets/shortcuts
import ./art/blanket { Cocoon, Fist, Pleats, Cloth, Strain }
import ./art/furniture { Spring }
import ./art/guests { Cat, Toddler }
import ./art/ink { Ink }
import ./art/sleeper { Feet, Head }
import ./keys

pub view Rulebook() {
  <p>
    "Roll one sleeper a square at a time, until both are under all three stripes of the blanket."
    " If you roll someone straight back, and that leaves everyone and the blanket as they were, neither roll counts."
  </p>
  <ul class="rules">
    <Rule
      name="Grip."
      text="A sleeper grips a stripe by lying under its edge, or being wrapped in it. Rolling out past the edge drags it along, and winds on a wrap."
    >
      <g transform="translate(0 -55)"><Cloth left={-50} right={50}/><Fist/></g>
    </Rule>
    <Rule
      name="Wraps."
      text="Each takes a square of cloth. Roll with the arrow to pay one out, or against it to wind another. Toes poke out of a wrap, so their stripe must lie flat."
    >
      <g transform="translate(0 -55)"><Cocoon row={:chest} count={2} unwinding={:right}/></g>
    </Rule>
    <Rule
      name="Taut."
      text="Wind a stripe away from a sleeper who grips it, and they spin: a square for each wrap in their thickest stripe, and at least one."
    >
      <g transform="translate(0 -55)">
        <Cloth left={-50} right={50}/><Strain left={-48} right={48}/>
      </g>
    </Rule>
    <Rule
      name="Folds."
      text="Cloth that's paid out toward a grip, the cat or the floor rucks up. Winding first uses the folds where you land, or behind you: one, or two to drag the edge as well."
    >
      <g transform="translate(0 -55)"><Cloth left={-50} right={50}/><Pleats count={2}/></g>
    </Rule>
    <Rule
      name="Shoves."
      text="Roll into someone and they move a square. Anyone who's knocked along loses a wrap for each square."
    >
      <Head who={:otto} mood={:startled}/>
    </Rule>
    <Rule
      name="The cat."
      text="She pins the cloth on her square. A roll that would tug it, or send anyone past her, doesn't happen."
    >
      <Cat is_glaring={false}/>
    </Rule>
    <Rule
      name="Cold feet."
      text="Whoever ends up beside them recoils two squares, unless someone has fallen."
    >
      <g class="icy" transform="scale(1.4) translate(0 -426)"><Feet/></g>
    </Rule>
    <Rule name="Pip." text="The toddler takes up two squares, and passes on any shove.">
      <g transform="scale(0.64)"><Toddler/></g>
    </Rule>
    <Rule name="The gap." text="It's as bad as the floor, but a spin or a recoil can clear it.">
      <Ink class="gap" width={34} strokes="-16,-46 -14,0 -17,48 / 16,46 14,0 17,-48"/>
    </Rule>
    <Rule
      name="The spring."
      text="Whoever lands on it goes one square further, unless someone fell first."
    >
      <Spring/>
    </Rule>
  </ul>
  <h3>"Keys"</h3>
  <shortcuts.Sheet commands={keys.commands}/>
}

view Rule(name: Str, text: Str, children: view()) {
  <li>
    <svg viewBox="-66 -66 132 132" aria-hidden="true">children()</svg>
    <p><b>"{name} "</b>{text}</p>
  </li>
}
