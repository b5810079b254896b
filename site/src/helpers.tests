import test_tabs { BrowserTab, becomes_true, css, open_tab, wait }
import ./bed { Row, Who }
import ./calendar { nights }
import ./code
import ./diagram
import ./narration
import ./night { Night, parse_rolls }
import ./plan { Plan }
import ./position { Position }
import ./tools { Edit, Spot, Tool }
import ./turn { Roll, Turn, every_roll }

// Every turn that a player can make in a night, from every position that they can reach.
pub fn every_turn(night: Night) -> List<(Roll, Turn)> {
  var seen = Set.of([night.start]), pending: List<Position> = [night.start]
  var turns = List<(Roll, Turn)>()
  while pending.pop() is some(position) {
    if position.status(night.bed) != :restless { continue }
    for roll in every_roll {
      played = turn.play(night.bed, position, roll) else continue
      turns.push((roll, played))
      if seen.has(played.end) { continue }
      seen.add(played.end)
      pending.push(played.end)
    }
  }

  turns
}

// A slow model of the count, from the rules in README.md. Keep it apart from the code.
pub fn slow_count(night: Night, rolls: [Roll]) -> Int {
  var beds: List<Position> = [night.start], still_counts = List<Bool>()
  for now, roll in rolls {
    beds.push(turn.play(night.bed, beds[now], roll)?.end else panic("it was played before"))
    still_counts.push(true)
    latest = still_counts[..now].find_last_where(counts => counts) else continue
    is_back = rolls[latest].who == roll.who and rolls[latest].toward != roll.toward
    if is_back and beds[now + 1] == beds[latest] {
      still_counts[latest] = false
      still_counts[now] = false
    }
  }

  still_counts.count(counts => counts)
}

// Night 1, with Otto nearer.
pub fn short_night(otto_on: Int = 4) -> Plan {
  var plan = nights[0].plan()
  plan.start.columns.otto = otto_on - 1
  plan
}

// It takes 15 rolls with Ada on square 6, and 16 with her on 7.
pub fn long_night(ada_on: Int) -> Plan {
  (bed, start) = diagram.parse("""
    .  A*  _  _  _  _  _  _  _  O  .
    .  ### .  .  .  .  .  .  .  .  .
    .  ### .  .  .  .  .  .  .  .  .
    .  ### .  .  .  .  .  .  .  .  .
    """)
  var plan = Plan { title: "The long way", bed, start }
  plan.start.columns.ada = ada_on - 1
  plan
}

// Tens of thousands of positions are within 15 rolls of this one, and none is asleep.
pub fn sleepless_night() -> Plan {
  (bed, start) = diagram.parse("""
    .  _  _  A  _  _      O  _  _  _  .
    .  ## #  <1 #  #      .  .  .  .  .
    .  .  .  .  .  .      .  .  .  .  #######
    .  .  .  .  #  ###### .  .  .  .  .
    """)
  Plan { title: "Wide awake", bed, start }
}

// One way to turn a plan into another: clear the bed, and lay out the goal.
pub fn edits_between(plan: Plan, goal: Plan) -> List<Edit> {
  var edits = List.filled(9 - plan.bed.width, Edit.widen(1))
  edits += hazard_edits(plan) + pile_edits(plan, :unfold, :unwrap, :unwrap)
  edits += [use_at(:ada, goal.start.columns.ada), use_at(:otto, goal.start.columns.otto)]
  for row in Row.all {
    stripe = goal.start.stripe(row)
    edits += [use_at(:left_edge, stripe.left, row), use_at(:right_edge, stripe.right, row)]
  }

  edits += hazard_edits(goal) + pile_edits(goal, :fold, :wrap_left, :wrap_right)
  edits.grow_by(9 - goal.bed.width, :widen(-1))
  edits + [Edit.retitle(goal.title)]
}

fn use_at(tool: Tool, column: Int, row: Row? = none) -> Edit { :use(tool, Spot { column, row }) }

fn hazard_edits(plan: Plan) -> List<Edit> {
  var edits = List<Edit>()
  if plan.start.toddler is some(column) { edits.push(use_at(:pip, column)) }
  if plan.bed.cat is some(cat) { edits.push(use_at(:cat, cat.column, cat.row)) }
  if plan.bed.cold_feet is some(who) { edits.push(use_at(:cold_feet, plan.start.column(who))) }
  if plan.bed.gap is some(column) { edits.push(use_at(:gap, column)) }
  if plan.bed.spring is some(column) { edits.push(use_at(:spring, column)) }
  edits
}

// An edit for each fold and wrap.
fn pile_edits(plan: Plan, for_fold: Tool, for_left: Tool, for_right: Tool) -> List<Edit> {
  var edits = List<Edit>()
  for row in Row.all {
    stripe = plan.start.stripe(row)
    edits += stripe.folds.map(column => use_at(for_fold, column, row))
    for who in Who.all {
      tool = if stripe.wraps.get(who) < 0 { for_left } else { for_right }
      edits.grow_by(stripe.wraps_on(who), use_at(tool, plan.start.column(who), row))
    }
  }

  edits
}

pub fn open_night(number: Int) -> BrowserTab {
  tab = open_tab("/")
  choose_night(tab, number)
  tab
}

pub fn choose_night(tab: BrowserTab, number: Int) {
  tab.click("Nights")
  tab.click(css(".tile[aria-label^=\"Night {number}: {nights[number - 1].title}\"]"))
}

pub fn open_editor(tab: BrowserTab) {
  for button in ["Nights", "Make a night"] { tab.click(button) }
}

// Squares count from 1.
pub fn use_tool(tab: BrowserTab, tool: Str, square: Int, row: Row? = none) {
  tab.click(tool)
  tab.click("Square {square}, {row?.name else "pillows"}")
}

pub fn arrange(tab: BrowserTab, draft: Plan, goal: Plan) {
  for change in edits_between(draft, goal) {
    match change {
      :retitle(title) => tab.type("Title", title)
      :widen(squares) => tab.click(if squares > 0 { "Wider" } else { "Narrower" })
      :use(tool, spot) => use_tool(tab, tool.label, spot.column + 1, spot.row)
    }
  }
}

pub fn verdict(tab: BrowserTab) -> Text {
  expect becomes_true(5s, () => not tab.has_text(css(".finding"), "Checking…"))
  text_of(tab, ".finding")
}

pub fn play_draft(tab: BrowserTab, plan: Plan) {
  tab.store(:local, "blanket-draft", code.encode(plan))
  open_editor(tab)
  _ = verdict(tab)
  tab.click("Play")
}

pub fn your_nights(tab: BrowserTab) -> Text {
  tab.click("Nights")
  wait(1s)
  listed = text_of(tab, ".made-night")
  tab.click("Close")
  listed
}

// Presses the buttons for rolls such as "A> O<".
pub fn play(tab: BrowserTab, rolls: Str) {
  for roll in parse_rolls(rolls) { tab.click(narration.of_roll(roll)) }
}

pub fn text_of(tab: BrowserTab, selector: Str) -> Text { tab.texts(css(selector)).join(" | ") }

// How far across the picture something is drawn. A square is 100 wide.
pub fn x_of(tab: BrowserTab, selector: Str) -> F64 {
  transform = tab.attribute(css(selector), "transform") else panic("it has no transform")
  (x, _) = (transform.strip_prefix("translate(") else "").cut(' ')
  x.to_float() else panic("its transform has another form")
}
