// Which titles are fit, wherever they come from, and how they're shown.
import test_tabs { css, open_blank_tab, open_tab, wait }
import ./calendar { nights }
import ./code
import ./diagram
import ./fitness { id_of, judge }
import ./narration
import ./plan { Flaw, Plan }
import ./testing/driving {
  follow, link_to, open_editor, play, play_draft, remove_first, store_diary, text_of, verdict,
  your_nights,
}
import ./testing/measuring { boxes, expect_fit_for_phone, open_on_phone }
import ./testing/plans { long_night }

fn titled(title: Str) -> Plan { Plan { ..nights[0].plan(), title } }

fn said_of_title(title: Str) -> Text { narration.of_verdict(judge(titled(title))) }

test "a title has 1 to 40 characters in any alphabet, once it's trimmed" {
  character = each("x", "я", "猫", "𐐷", "e\u{301}", "कि", "👩‍👩‍👧")
  plan = titled(" \u{a0}{character.repeat(40)}\u{3000}")
  expect judge(plan) is :fit(fit) and fit.night.title == character.repeat(40)
  expect said_of_title(character) == "It can be done in 3."
  expect said_of_title(character.repeat(41)) == "The title has more than 40 characters."
}

expect said_of_title(each("", "   ", "\u{3000}")) == "The title is empty."

// These come from Unicode's lists, and not from the tests of a character that the code uses.
fn invisible_codes() -> Set<Int> {
  var codes = Set<Int>()
  for property in ["White_Space", "Cc", "Default_Ignorable_Code_Point"] {
    ranges = unicode.property_ranges(property) else panic("Unicode has that property")
    for range in ranges.chunks(2) {
      for code in range[0]..=range[1] { codes.add(code) }
    }
  }

  codes
}

test "of all the characters that there are, just the invisible ones make an empty title" {
  set_time_limit(120s)
  codes = invisible_codes()
  var plan = nights[0].plan()
  for code in 0..=0x10ffff {
    plan.title = "{Char.of(code) else continue}"
    expect (code, plan.flaw()) == (code, if codes.has(code) { Flaw.empty_title } else { none })
  }
}

test "any mix of invisible characters is an empty title, and is kept whole beside a letter" (
  picks: List<u16>,
) {
  codes = invisible_codes().keys()
  blank = picks.map(pick => "{Char(codes[Int(pick) % codes.size])}").join("")
  expect said_of_title(blank.repeat(50)) == "The title is empty."
  title = "x{unicode.first_graphemes(blank, 1)}\u{200b}"
  expect judge(titled(title)) is :fit(fit) and fit.night.title == title
}

test "a title can't be made endless with marks" {
  expect said_of_title("x" + "\u{301}".repeat(100_000)) == "The title has more than 40 characters."
}

const invisible = "\u{200b} \u{2060}"

test "the editor calls an invisible title empty, but not an emoji that has a joiner in it"
    with test_tabs {
  astronaut = "\u{1f469}\u{200d}\u{1f680}"
  tab = open_tab("/")
  open_editor(tab)
  tab.type("Title", invisible)
  expect verdict(tab) == "The title is empty." and tab.is_disabled("Play")
  tab.type("Title", astronaut)
  expect verdict(tab) == "It can be done in 3."
  tab.click("Play")
  expect text_of(tab, "h2") == astronaut and your_nights(tab) == "1 {astronaut}"
}

test "a link with an invisible title doesn't work, and adds nothing" with test_tabs {
  tab = open_tab(link_to(titled(each(invisible, "\u{200b}", "\u{7}"))))
  wait(1s)
  expect text_of(tab, "h2, .news")
    == "Night 1 The burrito | That link doesn't work, so no night was added."
  expect your_nights(tab) == ""
}

test "a night that's already kept under an invisible title is unfit, and costs no other"
    with test_tabs {
  (blank, named) = (id_of(titled(invisible)), id_of(titled("{invisible}x{invisible}")))
  tab = open_blank_tab()
  tab.store(:local, blank, "1")
  tab.store(:local, named, "2")
  store_diary(tab, best: (named, 3), last_opened: blank)
  tab.visit("/")
  wait(1s)
  expect text_of(tab, "h2") == "Night 1 The burrito"
  tab.click("Nights")
  wait(1s)
  expect tab.count(css(".made-night")) == 1 and text_of(tab, ".made-night small") == "in 3"
}

test "the widest made night is legible on a phone without scrolling, under the longest title"
    with test_tabs {
  set_time_limit(120s)
  tab = open_on_phone()
  tab.set_reduced_motion(true)
  var plan = long_night(ada_on: 6)
  plan.title = each("W", "猫").repeat(40)
  play_draft(tab, plan)
  for key in ["a", "r", "h"] { tab.press(key) }
  wait(1s)
  expect_fit_for_phone(tab)
  play(tab, "A< A< A< A< A< A> A> A< A< O< O< O< O< O< O<")
  tab.click("Skip to morning")
  expect_fit_for_phone(tab)
}

test "a title's line breaks are shown as spaces, and are still in its link" with test_tabs {
  plan = titled("a" + "\n".repeat(38) + "b")
  tab = open_on_phone()
  follow(tab, link_to(plan))
  expect_fit_for_phone(tab)
  expect tab.bounding_box(css("h2")).height < 30.0
  tab.click("Copy link")
  expect tab.value("Link").ends_with(link_to(plan))
  for button in ["Close", "Nights"] { tab.click(button) }
  expect tab.bounding_box(css(".made-night .title")).height < 30.0
  for button in ["Make a night", "Copy the current night"] { tab.click(button) }
  expect tab.value("Title") == "a" + " ".repeat(38) + "b"
  expect tab.stored(:local, "blanket-draft") == code.encode(plan)
}

test "a long title fits on a phone once another tab has removed its night" with test_tabs {
  plan = titled(each("W", "😀").repeat(40))
  (tab, other) = (open_on_phone(), open_tab("/"))
  follow(tab, link_to(plan))
  remove_first(other, plan.title)
  expect tab.is_visible("Another tab removed this, so nothing is saved.")
  expect_fit_for_phone(tab)
}

// Its first roll to the right has the longest report that a search of made nights found.
fn wordiest_night(title: Str) -> Plan {
  (bed, start) = diagram.parse("""
    .  _  _  _  _  A* @  O  _  _  .
    .  .  .  #  #  >1 .  .  .  .  .
    .  .  .  #  #  >1 .  .  .  .  .
    .  .  .  #  #  >1 .  .  .  .  .
    """)
  Plan { title, bed, start }
}

// Wide characters, words that waste half a line, each kind of gap, and the longest single letters.
const bulky_titles: List<Text> = [
  "W".repeat(40),
  "😀".repeat(40),
  "\u{1f469}\u{200d}\u{1f4a9}\u{200d}\u{1f680}".repeat(40),
  "ǄǄǄǄǄǄǄǄǄ ".repeat(4),
  "W\nW\rW\r\nW\u{b}W\u{c}W\u{85}W\u{2028}W\u{2029}W\tW\u{3000}".repeat(2),
  "W\t".repeat(20),
  "\u{1100}".repeat(1280),
  "W" + "\u{301}".repeat(1279),
]

type Notice = no_notice | removed | not_saved

test "no fit title makes a phone scroll, under any notice and the longest reports" with test_tabs {
  set_time_limit(120s)
  (plan, notice) = (wordiest_night(each(bulky_titles)), each(Notice.all))
  tab = open_on_phone()
  tab.set_reduced_motion(true)
  tab.set_storage_full(notice == :not_saved)
  follow(tab, link_to(plan))
  if notice == :removed { tab.store(:local, id_of(plan), none) }
  expect tab.count(css(".unsaved")) == if notice == :no_notice { 0 } else { 1 }
  tab.press("d")
  expect text_of(tab, ".news")
    == "Ada winds the blanket on. Ada bounces off the spring. Otto is shoved along."
      + " Otto recoils from those feet. Otto is on the floor!"
  expect_fit_for_phone(tab)
  for box in boxes(tab, ".marquee > *") { expect 0.0 <= box.x and box.x + box.width <= 360.0 }
  for key in ["r", "h"] { tab.press(key) }
  wait(1s)
  expect_fit_for_phone(tab)
  tab.click("Nights")
  if notice == :no_notice { tab.click(css(".remove")) }
  expect not tab.overflows_horizontally(css("dialog"))
}
