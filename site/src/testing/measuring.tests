// Measures what the page draws, in Chromium.
import test_tabs { BoundingBox, BrowserTab, css, open_tab }

pub fn open_on_phone() -> BrowserTab {
  tab = open_tab("/")
  tab.resize(360, 640)
  tab
}

pub fn boxes(tab: BrowserTab, selector: Str) -> List<BoundingBox> {
  if tab.count(css(selector)) == 0 { [] } else { tab.bounding_boxes(css(selector)) }
}

pub fn are_apart(tab: BrowserTab, some_marks: Str, other_marks: Str) -> Bool {
  others = boxes(tab, other_marks)
  boxes(tab, some_marks).all(box => not others.any(other => other.overlaps(box)))
}

pub fn expect_nothing_covered(tab: BrowserTab) {
  tags = boxes(tab, ".tag rect")
  for index, tag in tags { expect not tags[..index].any(other => other.overlaps(tag)) }
  expect are_apart(tab, ".fold-tag rect", ".foot, .toes .shiver, .snowflake")
  expect are_apart(tab, ".spring", ".fold, .fold-tag rect")
}

// A test can't ask for a type size, so it goes by the tag, which is 1.1 em tall.
pub fn expect_legible(tab: BrowserTab) {
  for tag in boxes(tab, ".tag rect") { expect tag.height / 1.1 >= 11.0 }
  expect tab.count(css(`.tag rect[height="1.1em"]`)) == tab.count(css(".tag"))
}

pub fn expect_fit_for_phone(tab: BrowserTab) {
  expect_legible(tab)
  expect_nothing_covered(tab)
  expect tab.bounding_box(css("html")).height <= 640.0
    and not tab.overflows_horizontally(css("html"))
}
