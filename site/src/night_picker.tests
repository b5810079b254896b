import test_tabs { css, open_tab, wait }
import ./testing/driving { choose_night, open_night, play, play_draft, text_of }

with test_tabs

test "the list has every title, and the rolls of each half-played night beside any score" {
  tab = open_night(1)
  play(tab, "O>")
  choose_night(tab, 2)
  play(tab, "A<")
  choose_night(tab, 4)
  play(tab, "O< A< A>")
  tab.press("z")
  tab.click("Nights")
  expect tab.texts(css(".tile .title")) == nights.map(night => night.title)
  expect text_of(tab, ".tile:has(.so-far) .title") == "The burrito | Overboard | Spin cycle"
  expect text_of(tab, ".tile small") == "1 roll so far | 1 roll so far | in 3 | 2 rolls so far"
  expect tab.is_visible("Night 4: Spin cycle, solved in 3, 2 rolls so far")
}

test "the list follows other tabs, and counts only rolls that would come back" {
  tab = open_night(2)
  tab.click("Nights")
  for (rolls, shown) in [("O>", "1 roll so far"), ("O> O>", ""), ("A> A> O<", "")] {
    tab.store(:local, "blanket-rolls/The burrito", rolls)
    expect text_of(tab, ".tile small") == shown
  }
}

test "while the bed is being made, the list says checking and no night can be made" {
  tab = open_tab("/")
  play_draft(tab, nights[0].plan())
  tab.reload()
  expect tab.is_visible("Making the bed…")
  tab.click("Nights")
  expect text_of(tab, ".made-night small") == "checking…" and tab.is_disabled("Make a night")
  wait(1s)
  expect text_of(tab, ".made-night") == "1 The burrito" and tab.is_enabled("Make a night")
}

test "the list's buttons stay in view as it scrolls, and don't hide the night that has the focus" {
  (width, height) = each((360, 640), (1280, 600))
  tab = open_night(28)
  tab.resize(width, height)
  tab.click("Nights")
  for _ in 0..28 {
    for button in ["Close", "Make a night"] {
      box = tab.bounding_box(button)
      expect 0.0 <= box.y and box.y + box.height <= tab.bounding_box(css(".tile:focus")).y
    }

    tab.press("shift+tab")
  }
}
