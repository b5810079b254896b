import random
import test_tabs { BrowserTab, css, open_blank_tab, open_tab, wait }
import ./bed { Row }
import ./calendar { nights }
import ./code
import ./plan { Plan }
import ./testing/driving {
  arrange, choose_night, open_editor, open_night, play, text_of, use_tool, verdict,
}
import ./testing/plans { long_night, sleepless_night }

with test_tabs

fn edit_night(number: Int) -> BrowserTab {
  tab = open_night(number)
  open_editor(tab)
  tab
}

fn shows(tab: BrowserTab, plan: Plan) -> Bool {
  tab.value("Title") == plan.title
    and tab.name_of(css(".board .scene")) == narration.of_picture(plan.bed, plan.start)
}

test "the draft begins as the current night, and then outlasts reloads and other nights" {
  tab = edit_night(22)
  expect shows(tab, nights[21].plan()) and verdict(tab) == "It can be done in 5."
  tab.click("Close")
  choose_night(tab, 2)
  tab.reload()
  open_editor(tab)
  expect shows(tab, nights[21].plan())
}

test "the verdict follows each edit" {
  tab = edit_night(1)
  expect verdict(tab) == "It can be done in 3."
  use_tool(tab, "Spring", 2)
  expect verdict(tab) == "It can be done in 2."
  tab.reload()
  open_editor(tab)
  expect verdict(tab) == "It can be done in 2."
  use_tool(tab, "Spring", 2)
  use_tool(tab, "Gap", 3)
  expect verdict(tab) == "There's no sleep within 15 rolls." and tab.is_disabled("Play")
}

test "each stripe shows its total of cloth" {
  tab = edit_night(1)
  use_tool(tab, "Fold", 2, :chest)
  expect text_of(tab, ".total") == "5 | 4 | 4"
  expect verdict(tab) == "The stripes have 5, 4 and 4 squares of cloth, but must be equal."
  use_tool(tab, "Unwrap", 1, :toes)
  expect text_of(tab, ".total") == "5 | 4 | 3"
}

test "a screen reader is told which way each of the draft's wraps is wound" {
  tab = edit_night(1)
  for _ in 0..4 { use_tool(tab, "Wrap right", 1, :chest) }
  expect verdict(tab) == "It can be done in 4."
  expect tab.name_of(css(".board .scene")).contains(
    "The chest stripe covers 1 to 2, with 2 wraps on Ada, paid out by rolling left."
      + " The knees stripe covers 1 to 2, with 2 wraps on Ada, paid out by rolling right."
  )
}

test "each unfit draft gets its own reason" {
  (number, tool, square, reason) = each(
    (3, "Cold feet", 3, "Ada starts beside Otto's cold feet."),
    (22, "Cat", 3, "There's a fold under the cat."),
    (22, "Spring", 4, "The spring is in the gap's column."),
  )
  tab = edit_night(number)
  use_tool(tab, tool, square, :knees)
  expect verdict(tab) == reason and tab.is_disabled("Play")
  tab.type("Title", "   ")
  expect verdict(tab) == "The title is empty."
}

test "a blanket that's flat over both of them has already won" {
  tab = edit_night(1)
  for row in Row.all {
    use_tool(tab, "Right edge", 5, row)
    for _ in 0..2 { use_tool(tab, "Unwrap", 1, row) }
  }

  expect verdict(tab) == "It's already won."
}

test "a refused edit says why, and leaves the draft and its verdict" {
  tab = edit_night(9)
  tab.click("Narrower")
  expect text_of(tab, ".guidance") == "Not changed. Otto has to be on the bed."
  expect shows(tab, nights[8].plan()) and verdict(tab) == "It can be done in 6."
  tab.click("Wider")
  expect text_of(tab, "output, .guidance") == "8 wide | Choose a square for Ada."
}

test "a sixth wrap is wound on, and a seventh is refused" {
  tab = edit_night(1)
  for _ in 0..4 { use_tool(tab, "Wrap left", 1, :chest) }
  expect text_of(tab, ".total") == "8 | 4 | 4"
  use_tool(tab, "Wrap left", 1, :chest)
  expect text_of(tab, ".guidance")
    == "Not changed. The chest stripe can have at most 7 squares of cloth."
  expect tab.name_of(css(".board .scene"))
    .contains("with 6 wraps on Ada, paid out by rolling right")
}

test "an edit that no fit night could have is still made, and the editor names the flaw" {
  tab = edit_night(1)
  use_tool(tab, "Otto", 1)
  expect tab.name_of(css(".board .scene")).contains("Ada is at 1. Otto is at 1.")
  expect verdict(tab) == "Ada, any Pip and Otto must lie in that order, without overlapping."
  expect tab.is_disabled("Play")
}

test "the tools lay out whole nights" {
  set_time_limit(120s)
  tab = edit_night(1)
  var last = nights[0].plan()
  for (goal, said) in [
    (long_night(ada_on: 6), "It can be done in 15."),
    (long_night(ada_on: 7), "There's no sleep within 15 rolls."),
    (nights[30].plan(), "It can be done in 9."),
    (nights[17].plan(), "It can be done in 5."),
  ] {
    arrange(tab, last, goal)
    expect shows(tab, goal) and verdict(tab) == said
    last = goal
  }
}

test "a damaged draft begins again" {
  var huge = nights[0].plan()
  huge.bed.width = 1000
  tab = open_night(2)
  tab.store(:local, "blanket-draft", if each(false, true) { code.encode(huge) } else { "scribble" })
  open_editor(tab)
  expect shows(tab, nights[1].plan())
}

test "a draft that can't be saved says so, and outlasts closing the editor" {
  tab = edit_night(1)
  tab.set_storage_full(true)
  use_tool(tab, "Spring", 2)
  tab.click("Close")
  open_editor(tab)
  expect verdict(tab) == "It can be done in 2. The draft isn't saved."
}

test "another tab's edits show when the editor is next opened" {
  (first, second) = (edit_night(1), edit_night(1))
  use_tool(second, "Otto", 4)
  expect shows(first, nights[0].plan())
  first.click("Close")
  open_editor(first)
  expect verdict(first) == "It can be done in 2."
}

const undo_button = css(".editor button", text: "Undo")

test "Undo takes back each edit, copy and spell of typing, until the editor is closed" {
  tab = edit_night(1)
  use_tool(tab, "Otto", 4)
  tab.type("Title", "Closer")
  tab.click("Narrower")
  tab.type("Title", "Closer still")
  for _ in 0..2 { tab.click("Copy the current night") }
  expect shows(tab, nights[0].plan()) and verdict(tab) == "It can be done in 3."
  for (title, fewest) in [
    ("Closer still", 2), ("Closer", 2), ("The burrito", 2), ("The burrito", 3),
  ] {
    tab.click(undo_button)
    expect tab.value("Title") == title and verdict(tab) == "It can be done in {fewest}."
  }

  expect tab.is_disabled(undo_button)
  tab.reload()
  open_editor(tab)
  expect shows(tab, nights[0].plan())
  for button in ["Wider", "Close"] { tab.click(button) }
  open_editor(tab)
  expect tab.is_disabled(undo_button)
}

test "an earlier draft's verdict never shows" {
  set_time_limit(120s)
  tab = open_night(1)
  tab.store(:local, "blanket-draft", code.encode(sleepless_night()))
  open_editor(tab)
  expect text_of(tab, ".finding") == "Checking…"
  if each(false, true) { expect verdict(tab) == "There's no sleep within 15 rolls." }
  tab.click("Copy the current night")
  expect text_of(tab, ".finding") == "Checking…" and tab.is_disabled("Play")
  always(() => not tab.has_text(css(".finding"), "no sleep"), () => wait(6s))
  expect text_of(tab, ".finding") == "It can be done in 3."
}

fn press_keys(tab: BrowserTab, keys: Str) {
  for key in keys.words() { tab.press(key) }
}

fn tab_to(tab: BrowserTab, target: Str) {
  for _ in 0..12 {
    if not tab.is_focused(target) { tab.press("tab") }
  }

  expect tab.is_focused(target)
}

test "a night can be arranged by keyboard alone" {
  tab = open_tab("/")
  tab_to(tab, "Nights")
  press_keys(tab, "enter shift+tab shift+tab enter")
  tab_to(tab, "Ada")
  press_keys(tab, "right shift+tab up right right right enter")
  expect tab.is_focused("Square 4, pillows") and verdict(tab) == "It can be done in 2."
  press_keys(tab, "z")
  expect shows(tab, nights[0].plan())

  press_keys(tab, "tab" + " right".repeat(6))
  expect tab.is_checked("Left edge")
  press_keys(tab, "shift+tab" + " left down".repeat(5) + " space")
  expect tab.is_focused("Square 0, toes") and text_of(tab, ".total") == "4 | 4 | 5"
}

test "no key in the editor changes the night, even once Undo has been used up" {
  tab = open_night(4)
  play(tab, "O<")
  open_editor(tab)
  tab.type("Title", "hard zzz")
  use_tool(tab, "Ada", 3)
  press_keys(tab, "a d left right r h")
  expect tab.value("Title") == "hard zzz"
  for _ in 0..2 { tab.click(undo_button) }
  press_keys(tab, "z z r a escape")
  expect text_of(tab, "h2, .tally") == "Night 4 Spin cycle | 1 roll · it can be done in 3"
  expect tab.stored(:local, "blanket-rolls/Spin cycle") == "O<"
}

test "the widest bed can be arranged by touch on a phone, where nothing scrolls or moves" {
  tab = open_blank_tab()
  tab.add_touch_screen()
  tab.resize(360, 640)
  tab.visit("/")
  choose_night(tab, 23)
  open_editor(tab)
  corner = tab.bounding_box("Square 10, toes")
  expect corner.width >= 30.0 and corner.height >= 30.0
  for target in ["Right edge", "Square 10, toes", "Wrap left", "Square 4, chest"] {
    tab.tap(target)
  }

  expect verdict(tab) == "The stripes have 6, 5 and 9 squares of cloth, but must be equal."
  expect tab.bounding_box("Square 10, toes") == corner
  expect not tab.overflows_horizontally(css("dialog, .toolbox label"))
  for tag in tab.bounding_boxes(css(".board .tag rect")) { expect tag.height / 1.1 >= 11.0 }
  for box in tab.bounding_boxes(css("dialog :is(button, label, .spot, .total)")) {
    expect box.x >= 0.0 and box.x + box.width <= 360.0 and box.y + box.height <= 640.0
  }
}

test "whatever tools are used on whichever squares, the draft is drawn, judged and kept" {
  set_time_limit(120s)
  var dice = random.new(each(1, 2)), plan = nights[21].plan()
  tab = edit_night(22)
  for _ in 0..100 {
    tool = Tool.all[dice.below(Tool.all.size)]
    spot = tools.Spot { column: dice.below(9) - 1, row: Row.all.get(dice.below(4)) }
    use_tool(tab, tool.label, spot.column + 1, spot.row)
    plan = tools.edited(plan, :use(tool, spot)) catch _ { continue }
    expect shows(tab, plan) and verdict(tab) == narration.of_verdict(fitness.judge(plan))
  }

  tab.reload()
  open_editor(tab)
  expect shows(tab, plan)
}
