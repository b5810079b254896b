# Who Has the Blanket

This is a puzzle in 31 nights. Ada and Otto wind up the blanket like spools, and you roll them a
square at a time until both are covered. A solved night replays as a wrestling match, and then they
say they slept beautifully. You can also make nights of your own, and send them to a friend.

The page is HTML and SVG, written in Stet, and has no server.

## Win your first night

Start the page, which needs Node 22.15 or later, and open http://127.0.0.1:8080.

    stet run --watch

In night 1, Ada is wrapped up twice and Otto is out in the cold.

1. Press **D** twice. Ada rolls right, and pays out the blanket.
2. Press **←**. Otto rolls left, and is under it too.
3. Click **Skip to morning**. The page says "Night 1 took 3 rolls. It can't be done in fewer."

**A** and **D** roll Ada, and **←** and **→** roll Otto. You can also drag a sleeper sideways or
press their buttons, and holding a drag or pointing at a button sketches the roll first, which a key
doesn't. **Z** undoes, **R** restarts, and **H** gives a hint from wherever you've got to. Latin
letters go by what's typed, and those of other alphabets by their key's place on a US keyboard.
Every night is open from the start, and sound is off until you turn it on.

## The rules

SPEC.md leaves the details open, so these are this program's choices, as are shoves and the spring.

### The bed

- The blanket has three stripes, for chests, knees and toes, and each slides by itself. A night is
  won when both sleepers are on the mattress and under all three. Toes poke out of a wrap.
- A sleeper **grips** a stripe by lying under its edge, or by being wrapped in it. Rolling out past
  the edge drags it along and winds on a **wrap**, which takes a square of cloth. Rolling on winds
  more, while there is any. Rolling back pays a wrap out ahead of them.
- Cloth that's paid out toward a grip, the cat or the floor becomes a **fold**. Winding uses up the
  folds where a sleeper lands, and then those behind them, before it moves the far edge.
- Winding a stripe away from a partner who grips it **spins** them, unless there are enough folds
  from where the roller lands to the partner's square. Enough is one, or two to drag the edge as
  well. They go a square for each wrap in their thickest stripe, and at least one.
- At rest, a stripe has **strain lines** exactly when either sleeper's next roll would pull it taut
  in that way, even if the cat would stop the roll. There are none after a win or a fall.
- Rolling into someone **shoves** them a square. Anyone who's knocked along unwinds a wrap of each
  stripe for each square, even if the floor stops them short.
- **The cat** pins the cloth on her square, even a stripe that has just spread to her, and neither
  sleeper can cross her. A turn that would disturb her doesn't happen.
- **Pip, the toddler,** takes up two squares along the pillows, may lie in the cat's column, and
  passes on shoves.
- A sleeper who ends up beside **cold feet** recoils two squares. **The spring** throws whoever
  lands on it a square further. Stopping on the floor or in **the gap** is a **fall**, and nobody
  rolls until it's undone.
- A turn has up to three stages: the roll with its shove or spin, the roller's bounce off the
  spring, and a recoil. A fall by either sleeper cancels the later stages, which can leave the
  roller on the spring. Anyone who's knocked on to the spring goes past it within the same stage.

### Counting rolls

**No night is ever won in a count below its fewest rolls.** That must always hold.

- A roll **cancels** the latest roll that still counts, if that was by the same sleeper, the other
  way, and everyone and all the cloth are now just as they were before it. Then neither counts, and
  the page says so. A roll back that leaves the blanket moved still counts.
- A refused roll, a hint or a reload in between makes no difference.
- The tally, the list of nights, the morning, best scores and stars go by this count. Undo, Restart,
  Hint's advice on how many to undo, and the replay go by every roll.

### Undo and Restart

- **Undo** takes back one roll, and the count goes back with it.
- **Restart** puts a night at its start. If it was unfinished, the page offers to undo that, until
  the next roll that's played, reload or change of night. A hint, a refused roll or a second Restart
  leaves the offer standing.
- Restarting a won night, by "Play again" or R, makes no offer and saves nothing. Nor is anything
  saved when there's nothing to undo or restart, so these can't wipe out another tab's rolls.

### What's kept, and what a reload opens

- The browser keeps each night's best score, which only a lower one replaces.
- It also keeps each night's unfinished rolls, including a fall, as the last roll, Undo or Restart
  in any tab left them. The list shows their count by the title, unless it's 0. If they can't be
  stored, the tally says "not saved", and they last until a reload.
- Opening a night, or reloading, brings those rolls back at rest, ready for Undo. A night starts
  afresh if it was won, or if its saved rolls can't all be played or end asleep. No score changes.
- **Another tab never changes the bed that you're looking at.**
- **A reload opens the night that was last opened in any tab,** or night 1 if that's gone or unfit.
  You open one only by the list, "Next night", the editor's Play, a good link, or removing the night
  that you're on.
- Choosing the night that you're on counts as opening it. Unless it's won, or another tab has saved
  later rolls, the bed and any offer to undo stay as they are.

### Making a night

**Make a night,** in the list, opens the editor. Choose a tool, and then a square. By keyboard, the
arrows move among the tools or the squares, Enter or Space uses a square, and Z undoes. After each
edit, the editor gives the fewest rolls or names one flaw.

A night is **fit** when all of these hold, and no other night is ever played:

- Its title has 1 to 40 characters, as counted under Titles.
- The bed is 5 to 9 squares wide.
- The stripes have equal cloth, 3 to 7 squares each, and reach at most one square off the bed.
- Ada, any Pip and Otto lie in that order without overlapping, and whoever's wrapped lies under that
  stripe.
- Ada, Otto and any cat, gap and spring are in different columns of the bed, and the gap isn't in
  the first or last.
- No fold is under the cat, and neither sleeper starts beside cold feet. Pip may.
- It isn't already won, and can be won within 15 rolls.

The editor refuses an edit, with the reason, only if it would:

- make the bed too narrow or too wide;
- leave anyone or any hazard off the bed, the gap in the first or last column, or a stripe more than
  one square off the bed;
- put a seventh fold on one square of a stripe, or a seventh wrap of one stripe on a sleeper;
- put the cat or cloth on the pillows, fold where there's no cloth, give wraps or cold feet where no
  sleeper lies, or take off a fold or a wrap that isn't there.

It makes any other edit, even one that no fit night could have. Moving a stripe's edge inward drops
the folds that it passes.

There's one **draft**, which begins as a copy of the current night. Each edit in any tab saves over
it, as does "Copy the current night", and other tabs show that when their editor is next opened.
Until you close the editor, Undo takes back each edit, copy or spell of typing. Editing changes no
night, rolls or score.

### Your nights

- **Play** puts a fit draft last under "Your nights", unless it's there already, and opens it. Two
  made nights are the same only if their trimmed titles, beds and starts all match.
- Each has its own score and rolls, and none counts toward the month. Its morning leads to the list.
  Its Hint looks 15 rolls ahead while you play on, and suggests Undo if it finds no sleep.
- A stored night is judged again after a reload. Meanwhile the page says "Making the bed…", or the
  list says "checking…". An unfit one drops out of the list.
- **Remove** asks first, and takes the score and rolls too. If you were on that night, night 1
  opens. Another tab that's on it can play on, but saves nothing.
- Two tabs never lose each other's made nights, and a damaged one costs no other. One that can't be
  saved says so, and lasts until a reload.
- **Copy link** copies and shows a link that holds just the title, the bed and the start. Opening it
  does what Play does and leaves your draft alone, and the link then leaves the address.
- A link that's cut short, altered or unfit adds nothing, and goes where a reload would. The page
  complains of it, and opening any night ends the complaint.

### Titles

- A title is trimmed, and then a letter with its marks, or an emoji, counts as one character for
  every 32 code points or fewer.
- It counts as empty if it has only white space, control characters and Unicode's default ignorable
  characters. Others that look blank, such as the braille blank U+2800, may pass.
- It's kept and linked whole, but its line breaks are shown as spaces. Above the bed, it ends in an
  ellipsis after three lines, or after two when it shares a short phone with a notice.

### What's plain to see

- On a 360 by 640 phone, the tags that count wraps and folds are in type of at least 11 pixels, and
  the page doesn't scroll under any fit title, notice or report.
- No tag covers another, or shivering feet. The spring is clear of any folds on its square.
- "Close" and "Make a night" stay in view as the list scrolls.
- A screen reader gets the bed in words, in the editor too, with the way to roll to pay out each
  count of wraps. **Two different beds or positions never have the same description.**

## What's proved

`stet prove` proves the claims below. They say nothing about a turn that panics, which means that it
stops with an internal error. They share a few short helpers with the code, such as who's whose
partner, so a slip in one of those could go unnoticed.

In any bed and any position:

- **The blanket never gains or loses cloth,** in any stripe, at any stage of a turn.
- A single wind adds exactly one wrap, unless the stripe is all wound up, and takes its cloth from
  where the rules say. A single pay-out turns one wrap into a fold or a flat square. Neither changes
  the partner's wraps.
- A night is won, someone has fallen, and a stripe is strained exactly when the rules say.
- Each turn starts where the last one ended. A refused roll changes nothing, and every roll is
  refused after a win or a fall.
- **Undo reverses any roll exactly.** It also brings back a restarted night exactly, for as long as
  the offer stands. A played roll ends the offer, a refused roll or a second Restart doesn't, and
  restarting a won night makes none.
- An unfinished night is rebuilt exactly from its rolls, and any other rolls give its start.
- Rolls cancel exactly when the rules say, and those that count would give the same bed alone.

A position is *sensible* if Ada, any Pip and Otto lie in that order without overlapping, neither
sleeper is in the cat's column, nothing is beyond the floor, and whoever's wrapped lies under that
stripe. From any such position:

- Every stage of every turn leaves the position sensible, so nobody passes through anyone.
- Neither sleeper crosses the cat. A stripe that she lies on stays under her, with as much cloth on
  her square and on each side of her.
- Spins, shoves, bounces and recoils happen exactly when the rules say, in the right order, and
  leave everyone on the right square with the right wraps.
- Nobody is spun unless a stripe was strained.
- Over a whole turn, the roller gains at most one wrap of each stripe, the partner gains none, and
  whoever's spun has none left. Unless someone has fallen, nobody's left beside cold feet, or on a
  spring that was clear.
- A roll is refused only for a win, a fall or the cat. She objects exactly when it would tug at her
  stripe or take a sleeper to her column.

Of the nights:

- **All 31 start in a sensible position, and can be solved.**
- A made night is judged fit exactly when it meets the rules, given its title's length. The page can
  open none that hasn't been judged fit, and a fit one starts in a sensible position.
- A made night can't be won in a count below its fewest rolls.
- The part of a link after the # gives exactly the title, bed and start that it was made from.
  Judging only trims the title.
- Different made nights keep their scores and rolls under different ids, and none has the id of one
  of the month's.

Of the page, relying on Stet's experimental model of one:

- Its undo command takes back just one roll or one Restart, and nothing else undoes a roll.
- Its roll, undo and restart commands never run its commands to change or open a night.
- It notes a night for the next reload whenever it runs its command to open one, and at no other
  time. Its command to go back to the last night, which reloads and bad links use, notes none.
- Remove takes a night, a score and rolls only after a yes.

## What's only tested

`stet test` runs the tests, and some of them need Chromium. Where a rule isn't listed as proved,
it's at most tested. These are the gaps that matter most.

- **The page's use of the rules is only tested.** That covers whether each button, key and drag does
  its job on the right night, and what's then drawn, said and saved. It includes which controls open
  a night, which night is noted for a reload, that nothing overwrites the note, and that a reload
  goes there. It also includes that Remove takes the night that it asked about, and that nothing
  else loses a night, a score or rolls.
- Two tabs take turns at random, and what they keep is compared with a slow model. Other tests try
  damaged and full storage, bad links, the editor and hints.
- Where the folds and edges lie after a whole turn is compared with diagrams and with a slow model,
  for every roll that the month allows and in generated beds. None of those turns panics.
- A search finds that each of the 31 nights' fewest rolls is the fewest. Tests also check that their
  diagrams are read correctly, and that none starts with a fold under the cat.
- That a made night can be won in its fewest rolls is checked each time that it's judged.
- Trimming and counting a title are tested, and every single character is tried for being invisible.
- **That every wrap is countable** is tested by counting the whole position back off the picture.
  That's done along each night's solution, after some aimless rolls, and with the deepest piles.
- Descriptions are turned back into their beds, for every position in the month and for generated
  drafts.
- Tags and the phone's fit are measured in every night, in each kind of crowded column that the
  month and some generated nights have, and under some bulky titles.
- Other keyboard layouts are tested only from the events that they'd send.

No test checks how the page sounds, or times the judging of a night. By hand, the slowest night that
was found took about 2.5 seconds, in a worker.

## Known limits

- If the saved scores are damaged, the list shows 0 of 31 without a word.
- Under dark forced colors, the editor's totals, square numbers and chosen tool can't be seen.
- A night that's kept under an invisible title stays in storage, and can't be removed from the page.
- The phone's fit is measured only in Chromium, with one set of fonts. On a short phone, the notice
  that the browser wouldn't save covers the buttons until it's dismissed.
- Stet's pages are experimental, and this one has been tried in no other browser.

## Where things are

The code is in site/src, and the style sheets are in site. `stet release` writes the site to
site/dist.

| In site/src | What it has |
|-|-|
| bed, stripe, position, motion, turn, attempt, visit | The rules of play, and their claims |
| laws, sense, promises | What's claimed of a turn, worded apart from the code |
| proofs/ | Lemmas, which a reader of the claims can skip |
| diagram, night, nights/, calendar, solver | The nights, drawn in text, and the search for hints |
| plan, titles, fitness, standards | What makes a night fit, and the same worded for the proof |
| tools, code, link | A draft's edits, and a night as text and as a link |
| opening | Which night is played, and every way to open one |
| game, playback, aim, keys, sound, draft, checks | The rest of the page's state, and its worker |
| diary, shelf | What the browser keeps: scores and rolls, and made nights |
| narration, commentary | The page's words |
| art/ | A brush of ink, and all that's drawn with it |
| app, and the other .stet files | The views |
| models/ | The tests' slow models, which have to stay apart from the code |
| testing/ | The tests' helpers, which drive and measure the page, and supply beds and edits |

Most .tests files are named for their module, so what a reload opens is tested in opening.tests. The
others are named for a subject: cancelling, kept_rolls, looks, made_nights, strain, two_tabs, undo
and whole_turns.

The page uses Stet's look, icons, dialog and shortcuts, and the editor uses extra/undo. The game
doesn't, because its replay and its proofs need the list of turns. There are no toasts or tooltips,
since the line under the bed reports without covering it, and buttons show their names or keys.
list_keys is left out because the editor's squares have two axes, and tabs because the tools have no
panels.
