# Who Has the Blanket

A puzzle in 31 nights. Ada and Otto wind up the blanket like spools, and must both be covered by
morning. Solve a night, and it replays as a wrestling match. Then they say they slept beautifully.
You can also make nights of your own, and send them to a friend.

Drag a sleeper sideways, press their buttons, or use **A** and **D** for Ada and **←** and **→**
for Otto. Pointing at a button, or holding a drag, sketches what that roll would do. **Z** undoes,
**R** restarts, and **H** gives a hint from wherever you've got to. Every night is open from the
start. The browser keeps your best scores, the night you last opened, and each half-played night's
rolls. Sound is off until you turn it on.

The keyboard gets no sketch, since a roll and an undo cost nothing. A key that types a letter of
another alphabet acts as the key in that place on a US keyboard. Latin letters go by what's typed.

    stet run --watch    # serves the page, and needs Node 22.15 or later
    stet test           # some of the tests need Chromium
    stet prove
    stet release        # writes the site to site/dist

It's HTML and SVG, written in Stet. Stet's pages are experimental, and this one has only been tried
in Chromium.

## The rules

SPEC.md leaves the details open, so these are choices, as are shoves and the spring.

- The blanket has three stripes, for chests, knees and toes, and each slides by itself. A night is
  won when both sleepers are on the mattress and under all three. **Toes poke out of a wrap,** so
  nobody wins by hogging.
- A sleeper **grips** a stripe by lying under its edge, or by being wrapped in it. Rolling out past
  the edge drags it along and winds on a wrap, which takes a square of cloth. Rolling on winds more,
  while there is any. Rolling back pays a wrap out ahead of them.
- Cloth that's paid out toward a grip, the cat or the floor becomes a **fold**. Winding uses up the
  folds where a sleeper lands, and then those behind them, before it moves the far edge.
- Winding a stripe away from a partner who grips it **spins** them, unless there are enough folds
  from the square where the roller lands to the partner's. Enough is one fold, or two to drag the
  edge as well. They go a square for each wrap in their thickest stripe, and at least one.
- With the bed at rest, a stripe has **strain lines** exactly when either sleeper's next roll would
  pull it taut against the other's grip, by that rule. They show even if the cat would stop the
  roll. There are none after a win or a fall.
- Rolling into someone **shoves** them a square. Anyone who's knocked along unwinds a wrap of each
  stripe for each square, even if the floor stops them short. After a fall, nobody rolls until it's
  undone.
- **The cat** pins the cloth on her square, including a stripe that has just spread as far as her,
  and neither sleeper can cross her. A turn that would disturb her doesn't happen. A sleeper who
  ends up beside **cold feet** recoils two squares. **The toddler** takes up two squares along the
  pillows, may lie in the cat's column, and passes on shoves. **The gap** is a fall for whoever
  stops there. **The spring** throws whoever lands on it one square further.
- A turn has up to three stages: the roll with its shove or spin, then the roller's bounce off the
  spring, then a recoil. **A fall by either sleeper cancels the stages after it.** So a roller whose
  partner has just fallen stays on the spring, as Otto does if he starts night 27 by rolling right.
  And after a fall nobody recoils, even from cold feet in the next square. A sleeper who's shoved,
  spun or recoils on to the spring goes past it within that stage, so nothing cancels that.

## Counting rolls

**No night is ever won in a count below its fewest rolls.** That must always hold.

- A roll **cancels** the latest roll that still counts, if that one was by the same sleeper, the
  other way, and everyone and all the cloth are now just as they were before it. Then neither
  counts, and the line under the bed says so. So left, left, right, right can come to nothing.
- A roll back that leaves the bed changed still counts, since the fewest rolls must stay true.
  Rolling out and back is often how the blanket gets moved, as in night 2.
- A roll by the other sleeper in between stops this, unless it has been cancelled itself. A refused
  roll, a hint or a reload makes no difference.
- The tally, "so far" in the list, the morning, best scores and stars go by this count, in made
  nights too. The list shows no "so far" for a count of 0. A best score is only replaced by a lower
  one.
- Undo takes back one roll at a time, counted or not, and the count goes back with it. Restart and
  its offer, Hint's advice on how many to undo, and the replay go by every roll.

## What's kept

- **Each night keeps its own unfinished rolls,** including a fall, through reloads and visits to
  other nights. It comes back at rest, and Undo takes them back one at a time. The list of nights
  shows each title, and each half-played night's count.
- A night that was won starts afresh when next opened, and keeps its best score. Restarting it, by
  "Play again" or R, puts just this tab at its start, and leaves any other tab's saved rolls alone.
- **Undo takes back a Restart** of an unfinished night, and the line under the bed offers this. The
  offer ends at the next roll that's played, reload or change of night. A hint, a refused roll or a
  second Restart leaves it standing.
- If a night's saved rolls can't all be played, or end asleep, that night starts afresh and no score
  changes.
- **Another tab never changes the bed that you're looking at.** Opening a night, or reloading, gives
  the rolls that were last saved for it, by a roll, Undo or Restart in any tab. Z or R with nothing
  to undo or restart saves nothing, so it can't wipe out another tab's rolls.
- **A reload opens the night that was last opened in any tab,** or night 1 if that's gone or unfit.
  You open one by the list, "Next night", the editor's Play or a good link, or by removing the night
  that you're on. A roll, Undo, Restart, "Play again", a reload or a bad link never counts.
- Choosing the night that you're on counts as opening it, and brings in another tab's later rolls.
  If there are none, the bed and any offer to undo a Restart stay as they are.
- If the browser won't store a night's rolls, the tally says "not saved". They then last until a
  reload.

## Making a night

**Make a night,** in the list of nights, opens your one draft. Choose a tool, and then a square of
the bed. By keyboard, the arrows move among the tools or the squares, Enter or Space uses a square,
and Z undoes. After each edit the editor gives the fewest rolls, or names one thing that's wrong.

A night is **fit** when all of these hold, and no other night is ever played:

- Its title, trimmed, has 1 to 40 characters. A letter with its marks, or an emoji, counts as one
  for every 32 code points or fewer. A title with nothing but white space, control characters and
  Unicode's default ignorable characters counts as empty, even in a link or a night that's already
  kept. Other characters that look blank, such as U+2800 (a braille blank), may pass.
- The bed is 5 to 9 squares wide.
- The stripes have equal cloth, 3 to 7 squares each, and reach at most one square off the bed.
- Ada, any Pip and Otto lie in that order without overlapping, and whoever's wrapped lies under that
  stripe.
- Ada, Otto and any cat, gap and spring are in different columns of the bed, and the gap isn't in
  the first or last.
- No fold is under the cat, and neither sleeper starts beside cold feet. Pip may.
- It isn't already won, and can be won within 15 rolls.

**The draft** begins as a copy of the current night, and is saved at each edit. There's one draft.
The latest edit in any tab replaces it, and so does "Copy the current night".

- An edit is refused, with the reason, only if it would:
  - make the bed less than 5 or more than 9 squares wide;
  - leave Ada, Otto, any of Pip, the cat, the gap or the spring off the bed, the gap in the first or
    last column, or a stripe more than one square off the bed, whether by moving it or by narrowing;
  - put a seventh fold on one square of a stripe, or a seventh wrap of one stripe on a sleeper;
  - put the cat or cloth on the pillows, fold where there's no cloth, give wraps or cold feet where
    no sleeper lies, or take off a fold or a wrap that isn't there.
- Any other edit is made, even one that no fit night could have, such as Otto on square 1. The
  editor then names a flaw. Moving a stripe's edge inward drops any folds that it passes.
- Until you close the editor, Undo takes back each edit or copy. A spell of typing is one edit.
- Editing changes no night, rolls or score. Another tab's edits show when the editor is next opened.

**Play** puts a fit draft last under "Your nights", unless it's there already, and opens it.

- Two made nights are the same only if their trimmed titles, beds and starts all match. Each has its
  own score and rolls, and none counts toward the month. Its morning leads to the list.
- A made night is judged again after a reload, since anything could have been stored. Meanwhile the
  page says "Making the bed…", or the list says "checking…".
- **Hint** looks 15 rolls ahead while you go on playing. If it finds no sleep it says just that, and
  suggests Undo.
- **Removing** a made night, from the list, asks first, and takes its score and rolls too. If you
  were on it, night 1 opens. Another tab that's on it can play on, but saves nothing.
- Two tabs never lose each other's made nights, and a damaged one costs no other. One that can't be
  saved says so, and lasts until a reload.

**Copy link** copies and shows a link that holds the title, the bed and the start, and nothing else.

- Opening it does what Play does, and leaves your draft alone. The link then leaves the address, so
  a reload opens the night last opened.
- A link that's cut short, altered or unfit says so, adds nothing, and goes back to the night last
  opened. The complaint goes once you open any night, even the one that you're on.

## What's plain to see

- On a 360 by 640 phone, the counts of wraps and folds are in type of at least 11 pixels, no tag
  covers another, and the page doesn't scroll, under any fit title, notice or report. The notice
  that the browser wouldn't save lies over the buttons until it's dismissed.
- A title's line breaks are shown as spaces. Above the bed, it ends in an ellipsis after three
  lines, or after two when it shares a short phone with a notice. It's kept and linked whole.
- No tag covers shivering feet, and the spring is clear of any folds on its square.
- "Close" and "Make a night" stay in view as the list of nights scrolls.
- A screen reader gets the bed in words, in the editor too. After each count of wraps comes the way
  to roll to pay them out. **Two different beds or positions never have the same description.**

## What's proved

The proofs are about the game's rules. Except where it says "the page" below, it's only tested that
the page uses them rightly: that a button, key or drag does its job, on the night that you chose,
and that the result is drawn, reported and saved.

In any bed and any position:

- **The blanket never gains or loses cloth.** Each stripe's flat squares, folds and wraps add up to
  the same number after every turn, and after each stage of a pileup.
- **Wraps are counted one at a time.** A sleeper who winds a stripe from under it gains exactly one
  wrap, unless it's all wound up already. The cloth comes from the nearest folds, where they land or
  behind them, and then from the far edge. Paying out turns exactly one wrap, if there is one, into
  a fold or a flat square. Neither changes the partner's wraps. Just where the folds and edges lie
  after a whole turn is only tested.
- **Asleep means covered:** both on the mattress and under every stripe, with no toes in a wrap.
  A fall means that someone's on the floor or in the gap.
- **A stripe counts as strained exactly when the rules above say.**
- **Each turn starts where the one before it ended.** A roll that's refused changes nothing, and
  every roll is refused once the night is won or someone has fallen.
- **Undo reverses any roll exactly,** whatever it set off. The page's undo command takes back just
  one roll, or one Restart, and nothing else on the page undoes a roll. That nothing else throws
  away all of a night's rolls is only tested.
- **Undo after a Restart brings back an unfinished night exactly,** even after a second Restart or a
  refused roll. A roll that's played ends the offer, and restarting a won night makes none.
- **An unfinished night is rebuilt exactly from its rolls,** with every turn for Undo to reverse.
  Any other list of rolls gives the night's start.
- **Rolls cancel exactly when the rules above say,** and those that still count would give the same
  bed by themselves.
- **The page notes a night for the next reload whenever it runs its command to open one,** and at no
  other time. Its roll, undo and restart commands never do. Which night it notes, which controls
  open one, that nothing else overwrites the note, and that a reload goes there are only tested.

In any bed, from any *sensible* position. That's one in which Ada, any toddler and Otto lie in that
order without overlapping, neither sleeper is in the cat's column, nothing is further out than the
floor, and whoever's wrapped in a stripe lies under it.

- **Every stage of every turn leaves the position sensible.** So nobody passes through anyone, and a
  wrapped sleeper stays under their stripe.
- **The cat isn't disturbed.** Neither sleeper crosses her. A stripe that she's lying on stays under
  her, with exactly as much cloth on her square and on each side of her.
- **Spins, shoves, bounces and recoils happen exactly when the rules above say.** They come in the
  right order, and each leaves everyone on the right square, with the right wraps. The rules are
  written out for this proof in laws.stet, apart from the code.
- **Nobody is spun unless a stripe was strained** before the roll.
- **Over a whole turn,** the roller gains at most one wrap of each stripe, the partner gains none,
  and whoever's spun has none left. Unless someone has fallen, nobody's left beside cold feet, or on
  a spring that was clear.
- **A roll is refused only for a win, a fall or the cat,** and she objects exactly when it would tug
  at her stripe or take a sleeper to her column.

And of the 31 nights:

- **All of them start in a sensible position, and can be solved.** The build plays each one's
  solution by the game's rules, and they all end asleep. That none can be won in less than its
  "fewest rolls" is only tested, by search.

And of made nights:

- **A night is judged fit exactly when it meets the rules above.** Trimming a title, counting its
  characters and telling whether it's invisible are only tested. The page can open no made night
  that hasn't been judged fit.
- **It can't be won in less than its "fewest rolls",** even with cancelled rolls left out. That it
  can be won in that many is checked each time it's judged.
- **It starts in a sensible position,** so all that's proved of turns holds in it.
- **The part of a link after the # gives exactly the title, bed and start that it was made from.**
  Judging changes none of them, except to trim the title.
- **Different made nights have different ids,** which are the names that their scores and rolls are
  kept under. None has the id of one of the month's nights.
- **The page's Remove takes a night, its score and its rolls only after a yes.** It's only tested
  that it takes the night that was asked about, and that nothing else loses a night or a score.

The proofs say nothing about a turn that panics, which means that it stops with an internal error.
Those about the page rely on Stet's experimental model of a page. The claims share a few short
helpers with the code, such as who's whose partner, so a slip in one of those could go unnoticed.

## What's only tested

- **That every wrap is countable in the picture.** The tests count its bands, pleats and flat
  squares, read its tags, and get the whole position back. They do that after each roll of every
  night's solution, of six aimless rolls in every night, and on the way to the most wraps, the
  deepest heap and the longest stripe that the month allows. They also do it in made nights with six
  wraps or six folds.
- That no two beds or positions share a description. The tests get both back from its words, for
  every position that a player can reach in the month, and for 5,000 generated drafts.
- That tags, feet and the spring are clear, in one position for each kind of crowded column that a
  player can reach in the month, and the fullest kinds in 600 generated nights, on a wide screen and
  a phone. The type size and the fit are measured on a phone in each of the 31 nights: at its start,
  under its longest report, under a report of cancelled rolls, and in the morning. They're also
  measured in the editor, in the widest made night under a long title, and under eight bulky titles
  with each notice and the longest report that a search of made nights found. All of that is in the
  test machine's fonts.
- That rolls are saved and read back, and when. Two tabs take turns at random, and are compared with
  a slow model. That also covers what hints, reloads and changes of night do to the offer to undo.
  One tab also takes each kind of step from each stage of a night, before the other reloads.
- That the tally, the list and the morning give the same count, also after a reload, and that no
  best score gets worse.
- Other keyboard layouts, from the events that they'd send.
- That a roll's button, key or drag plays that roll once, and that an interrupted drag plays none.
- That dialogs, hints and other tabs leave a night's rolls alone.
- That the Undo button and Z run the undo command, and put back every stroke of the bed after
  pileups of two and three stages.
- Just where the folds and edges lie after a whole turn. The proofs give that for each single wind
  and pay-out. Whole turns are compared with diagrams, and with a slow model for every roll that a
  player can make and in generated beds. Those beds also play the same as their reflections.
- That no turn panics, in those beds or in any position that can be reached in the 31 nights.
- That no night starts with a fold under the cat, where she'd hide its pleat.
- That the nights are read correctly from their diagrams, that each one's "fewest rolls" is the
  fewest, by search, so that no count can beat it, and that hints lead to sleep.
- The editor: that its tools can lay out each of the 31 nights and 100 generated ones, its Undo,
  that no earlier draft's verdict shows, and that it leaves the night alone.
- Storing, listing and removing made nights, with several tabs, damage and full storage. Links that
  are cut short, altered or unfit, and that opening a night ends the complaint. A made night's
  hints, and dropping one that's out of date. Which titles are empty, for every single character.
- No test times the check, which runs in a worker. Timed by hand in Chromium, the slowest night that
  a search for one found took 1.6 to 2.5 seconds. It has 77,000 positions to try.
- The rest of the page: what it draws and says, its buttons, keys and drags, the replay, saved
  scores and the fit on a phone. The tests run with sound on once, but nothing checks how it sounds.

## The code

| In site/src | What it has |
|-|-|
| bed, stripe, position, motion, turn, attempt, visit | The rules and their claims |
| laws, sense, promises | What's claimed of a turn: its stages, what it never spoils, and how it ends |
| proofs/ | Lemmas, which a reader of the claims can skip |
| diagram, night, nights/, calendar, solver | The nights, drawn in text, and the search for hints |
| plan, standards, fitness, tools, code, link | A made night's rules, edits and link |
| game, playback, aim, diary, sound, keys | The page's state |
| draft, shelf, opening, checks | Its state for making, keeping and opening nights |
| narration, commentary | Its words |
| art/ | A brush that turns a few points into a stroke of ink, and all that's drawn with it |
| app, and the rest | The views |

It uses Stet's look, icons, dialog and shortcuts, and the editor uses extra/undo. The game leaves
that out, because the replay needs the turns themselves and undo is proved on that list. It leaves
out toasts and tooltips, because the line under the bed says what happened without covering the
picture, and the buttons show their names or keys. It leaves out list_keys, which moves along one
axis where the editor's squares have two, and tabs, since the tools are radio buttons with no panels.
