# Who Has the Blanket

A puzzle in 31 nights. Ada and Otto wind up the blanket like spools, and must both be covered by
morning. Solve a night, and it replays as a wrestling match. Then they say they slept beautifully.

Drag a sleeper sideways, press their buttons, or use **A** and **D** for Ada and **←** and **→**
for Otto. Pointing at a button, or holding a drag, sketches what that roll would do. **Z** undoes,
**R** restarts, and **H** gives a hint from wherever you've got to. Every night is open from the
start. The browser keeps your best scores and the night you're on, but not a half-played night's
rolls. Sound is off until you turn it on.

    stet run --watch    # serves the page, and needs Node 22.15 or later
    stet test           # some of the tests need Chromium
    stet prove
    stet release        # writes the site to site/dist

It's HTML and SVG, written in Stet. Stet's pages are experimental, and this one has only been tried
in Chromium.

## The rules

SPEC.md leaves the details open, so these are choices, as are shoves and the spring.

- The blanket has three stripes, for chests, knees and toes, and each slides by itself. A night is
  won when both sleepers are on the mattress and under all three. **Toes poke out of a wrap,** so
  nobody wins by hogging.
- A sleeper **grips** a stripe by lying under its edge, or by being wrapped in it. Rolling out past
  the edge drags it along and winds on a wrap, which takes a square of cloth. Rolling on winds more,
  while there is any. Rolling back pays a wrap out ahead of them.
- Cloth that's paid out toward a grip, the cat or the floor becomes a **fold**. Winding uses up the
  folds behind a sleeper before it moves the far edge.
- Winding a stripe that the partner grips, without enough folds between them, **spins** the partner
  away. They go a square for each wrap in their thickest stripe, and at least one.
- Rolling into someone **shoves** them a square. Anyone who's knocked along unwinds a wrap of each
  stripe for each square. After a fall, nobody rolls until it's undone.
- **The cat** pins the cloth on her square, and can't be crossed. A turn that would disturb her
  doesn't happen. A sleeper who ends up beside **cold feet** recoils two squares. **The toddler**
  takes up two squares, and passes on shoves. **The gap** is a fall for whoever stops there.
  **The spring** throws whoever lands on it one square further.
- A turn has up to three stages: the roll with its shove or spin, then the roller's bounce off the
  spring, then a recoil. **A fall by either sleeper cancels the stages after it.** So a roller whose
  partner has just fallen stays on the spring, as Otto does if he starts night 27 by rolling right.
  And after a fall nobody recoils, even from cold feet in the next square. A sleeper who's shoved,
  spun or recoils on to the spring goes past it within that stage, so nothing cancels that.

## What's proved

- **The blanket never gains or loses cloth.** In any bed, each stripe's flat squares, folds and
  wraps add up to the same number after every turn, and after each stage of a pileup.
- **Wraps are counted one at a time.** Winding a stripe adds at most one, paying it out removes
  exactly one if there is one, and neither changes the partner's.
- **All 31 nights can be solved.** The build plays each one's solution by the page's own rules, and
  the claim is that they all end asleep.
- **Asleep means covered:** both on the mattress and under every stripe, with no toes in a wrap.
- **Undo reverses any roll exactly,** whatever it set off. A roll that's refused changes nothing,
  and every roll is refused once the night is won or someone has fallen.

## What's only tested

- Who moves where in a spin or a shove, and what each hazard does, by before-and-after diagrams.
- In every position that can be reached in the 31 nights: nobody passes through anyone, a wrapped
  sleeper is under their stripe, the toddler stays between the two, and no cloth slides under the cat.
- That each night's "fewest rolls" is the fewest, by search, and that hints lead to sleep.
- The page itself: what it draws and says, its buttons, keys and drags, the replay, saved scores and
  the fit on a phone. The tests run with sound on once, but nothing checks how it sounds.

## The code

| In site/src | What it has |
|-|-|
| bed, stripe, position, motion, turn, attempt | The rules and their claims |
| diagram, night, nights/, calendar, solver | The nights, drawn in text, and the search for hints |
| game, playback, aim, diary, sound, keys | The page's state |
| narration, commentary | Its words |
| art/ | A brush that turns a few points into a stroke of ink, and all that's drawn with it |
| app, and the rest | The views |

It uses Stet's look, icons, dialog and shortcuts. It leaves out extra/undo, because the replay needs
the turns themselves and undo is proved on that list. It leaves out toasts and tooltips, because
the line under the bed says what happened without covering the picture, and the buttons show their
names or keys.
