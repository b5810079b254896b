// Drives the page as a player would, and reads back what it shows.
import test_tabs { BrowserTab, becomes_true, css, open_tab, wait }
import ../bed { Row }
import ../calendar { nights }
import ../code
import ../link
import ../narration
import ../night { parse_rolls }
import ../plan { Plan }
import ./edits { edits_between }

pub fn open_night(number: Int) -> BrowserTab {
  tab = open_tab("/")
  choose_night(tab, number)
  tab
}

pub fn choose_night(tab: BrowserTab, number: Int) {
  tab.click("Nights")
  tab.click(css(".tile[aria-label^=\"Night {number}: {nights[number - 1].title}\"]"))
}

pub fn open_editor(tab: BrowserTab) {
  for button in ["Nights", "Make a night"] { tab.click(button) }
}

// Squares count from 1.
pub fn use_tool(tab: BrowserTab, tool: Str, square: Int, row: Row? = none) {
  tab.click(tool)
  tab.click("Square {square}, {row?.name else "pillows"}")
}

pub fn arrange(tab: BrowserTab, draft: Plan, goal: Plan) {
  for change in edits_between(draft, goal) {
    match change {
      :retitle(title) => tab.type("Title", title)
      :widen(squares) => tab.click(if squares > 0 { "Wider" } else { "Narrower" })
      :use(tool, spot) => use_tool(tab, tool.label, spot.column + 1, spot.row)
    }
  }
}

pub fn verdict(tab: BrowserTab) -> Text {
  expect becomes_true(5s, () => not tab.has_text(css(".finding"), "Checking…"))
  text_of(tab, ".finding")
}

pub fn play_draft(tab: BrowserTab, plan: Plan) {
  tab.store(:local, "blanket-draft", code.encode(plan))
  open_editor(tab)
  _ = verdict(tab)
  tab.click("Play")
}

pub fn your_nights(tab: BrowserTab) -> Text {
  tab.click("Nights")
  wait(1s)
  listed = text_of(tab, ".made-night")
  tab.click("Close")
  listed
}

// This leaves the question open, over the list.
pub fn ask_to_remove_first(tab: BrowserTab, title: Str = "The burrito") {
  for button in ["Nights", "Remove your night 1: {title}"] { tab.click(button) }
}

pub fn remove_first(tab: BrowserTab, title: Str = "The burrito", answer: Str = "Remove") {
  ask_to_remove_first(tab, title)
  for button in [answer, "Close"] { tab.click(button) }
}

pub fn link_to(plan: Plan) -> Text { "/#" + link.fragment_for(plan) }

// Waits for the link to be judged.
pub fn follow(tab: BrowserTab, path: Str) {
  tab.visit(path)
  wait(1s)
}

pub const diary_key = "blanket-diary"

// This spells out the JSON that players have saved, so that a change to diary.stet can't change it
// too. It leaves out any field that isn't given.
pub fn store_diary(
  tab: BrowserTab,
  best: (Str, Int)? = none,
  last_opened: Str? = none,
  is_heard: Bool = true,
) {
  var fields = List<Text>()
  if best is some((id, rolls)) { fields.push("\"best_rolls\":\{\"{id}\":{rolls}}") }
  if last_opened is some(id) { fields.push("\"last_opened\":\"{id}\"") }
  tab.store(:local, diary_key, "\{{fields.join(",")}}", is_heard)
}

// Presses the buttons for rolls such as "A> O<".
pub fn play(tab: BrowserTab, rolls: Str) {
  for roll in parse_rolls(rolls) { tab.click(narration.of_roll(roll)) }
}

pub fn text_of(tab: BrowserTab, selector: Str) -> Text { tab.texts(css(selector)).join(" | ") }

// How far across the picture something is drawn. A square is 100 wide.
pub fn x_of(tab: BrowserTab, selector: Str) -> F64 {
  transform = tab.attribute(css(selector), "transform") else panic("it has no transform")
  (x, _) = (transform.strip_prefix("translate(") else "").cut(' ')
  x.to_float() else panic("its transform has another form")
}

// The count of rolls, and the square that each sleeper is drawn on just now, counting from 1.
pub fn glance(tab: BrowserTab) -> Text {
  tally = text_of(tab, ".tally")
  (ada, otto) = (x_of(tab, ".sleeper.ada") / 100.0 + 0.5, x_of(tab, ".sleeper.otto") / 100.0 + 0.5)
  "{tally.cut_text(" ·").0}, Ada on {ada}, Otto on {otto}"
}

pub fn at_rest(tab: BrowserTab) -> Text {
  wait(2s)
  glance(tab)
}
