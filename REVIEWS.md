# Reviews

## 2027-01-08, at 917610c

**Three small bugs. None loses a score, a night or any rolls.**

I drove the built site in Chromium, on a wide screen and a 360 by 640 phone. These all held:

- 2,170 random rolls, undos, restarts and reloads over the 31 nights, with the cloth, each undo and
  the tally checked against a separate model. Following Hint wins each night in its fewest rolls.
- Odd titles through the editor, a reload and a link. Links with huge numbers or broken escapes, a
  link opened twice, Back and Forward, and choosing a night while a slow link is being judged.
- Two tabs, one of them frozen, and removing a night that the other is on. Full and blocked storage,
  where the page warns that it can't save. A night with 4,000 saved rolls.
- Touch drags, double clicks, keys pressed behind dialogs, and typing a title as a replay ends.

### Bugs, worst first

1. **Restart changes which night a reload opens, even with nothing to restart.**
   - Input: open two tabs on night 1. In the second, choose night 5 and roll Ada right. In the
     first, press R. Reload the second.
   - Right: night 5, with its roll. README.md says that a reload opens the night last opened, and
     that "R with nothing to undo or restart saves nothing".
   - Seen: night 1. Night 5's roll is still kept. The same happens after a Restart that does drop
     rolls, and after "Play again" on a made night that another tab has removed, where the page
     says "nothing is saved". The two-tab model in visit.tests expects Restart to do this.
2. **The editor takes some edits that no fit night could have.**
   - Input: in a copy of night 1, put Otto on square 1, or Pip's head on square 1. Or widen it to 9,
     and put the chest's right edge on square 10, which makes 10 flat squares.
   - Right: README.md says that an edit is refused "if no fit night could have what it puts down".
     Ada has to lie left of Otto and Pip, and a stripe has at most 7 squares. The ticket for made
     nights only allowed refusing, so it may be README.md that should change.
   - Seen: each edit is made. The editor then names a flaw, so the night can't be played.
3. **A made night's title can make the page scroll on a 360 by 640 phone.**
   - Input: play a copy of night 1 whose title is 40 Ws or 40 emoji, and remove it in another tab.
     Or open a link, made by hand, whose title is "a", 38 line breaks and "b".
   - Right: README.md says that the page doesn't scroll.
   - Seen: the first makes the page 643 pixels tall, and up to 658 in a night with a long report.
     The second is judged fit, and makes it 1,404.

### For the owner to decide

README.md allows each of these, but a player could mind.

- **Most slips at a night's start still cost two rolls.** TICKET.md says that a roll straight back
  cancels, and README.md's open question adds that the bed must be just as it was. Of the 78 ways to
  roll out and straight back from the month's starts, 49 aren't cancelled, in 25 of the 31 nights.
  On night 2, drag Ada left and back: the tally is 2, and the line under the bed doesn't say why.
  That pair begins night 2's solution, so the ticket's rule would need new fewest rolls.
- **"Play again" can wipe out another tab's rolls.** Win night 1 in one tab, roll Otto left twice in
  another, press "Play again" in the first, and reload the second. It has 0 rolls, and no Undo.
- **A draft that's replaced can't be got back once the editor closes.** Edit it, press "Copy the
  current night", which doesn't ask, and then Escape. Reopen it, and Undo has nothing to take back.

## 2027-01-08, a second review, at 5ad7545

**Two more small bugs. Neither loses a score, a night or any rolls.** The code hasn't changed since
the review above, so its findings still stand.

I drove the built site in Chromium, where that review didn't. These all held:

- 180 generated made nights with mixed hazards, opened by link. Their fewest rolls, and the bed and
  tally over 7,200 random steps with 406 hints, matched a model that I wrote after reading the code.
- Hint's "Undo N rolls" was just enough in 91 hopeless positions in the month. A hint, a roll and a
  hint in quick succession gave no stale advice.
- The editor and a made night's hint when offline, and the editor when the worker's script is
  missing. Going Back to a cached page after another tab has won nights. Damaged places in the
  list, and a list of 400 made nights.
- Caps Lock, held keys, Cyrillic and composed text in the title, and keys after the focused button
  goes away. Double taps on a night or its Remove. Drags at four sizes, dark mode and a sideways
  phone.
- A draft with 103,000 positions to try, more than README.md's 77,000. Its check took 2.5 seconds.

### Bugs, worst first

1. **Choosing the night that you're on doesn't make a reload open it, unless it's a made night.**
   - Input: open two tabs on night 1. In the second, choose night 5. In the first, choose night 1
     from the list, roll Otto left, and reload.
   - Right: night 1, with its roll. README.md says that choosing the night that you're on "counts
     as opening it", and that a reload opens the night last opened. If its "it changes nothing"
     is meant to cover this, then it's made nights that are wrong.
   - Seen: night 5. With a made night in place of night 1, the reload opens the made night.
2. **A link that works can be said not to.**
   - Input: play a copy of night 1, and copy its link. In that tab's address bar, open the link
     without its last character, and then the whole link.
   - Right: the night, with no complaint, since the second link is good.
   - Seen: the line under the bed still says "That link doesn't work, so no night was added."

### For the owner to decide

README.md rules out none of these, but a player could mind.

- **Two open editors overwrite each other's draft without warning.** Open the editor in two tabs.
  Widen the bed and add a spring in one, and close it. Move Otto in the other. The width and the
  spring are gone, and neither tab's Undo has them.
- **Damage to the saved scores hides all of them, without a word.** Win nights 1 and 4, cut the last
  character off `blanket-diary` in local storage, and reload. The list says 0 of 31. The damaged
  text is kept as `blanket-diary.unread`. I found no way for the page to do this damage itself.
- **A screen reader isn't told which way a wrap is wound.** Two beds that differ only in that, and
  take 2 and 3 rolls, get the same description: "with 2 wraps on Ada". The picture has an arrow.
- **With a dark high-contrast theme** (forced colors), the editor's totals of cloth and its square
  numbers are black on black, and nothing marks the chosen tool.
