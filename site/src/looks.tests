// What has to be plain to see, measured on the screen.
import test_tabs { BoundingBox, BrowserTab, css, wait }
import ./helpers { open_night, play }

with test_tabs

fn boxes(tab: BrowserTab, selector: Str) -> List<BoundingBox> {
  if tab.count(css(selector)) == 0 { [] } else { tab.bounding_boxes(css(selector)) }
}

fn are_apart(tab: BrowserTab, some_marks: Str, other_marks: Str) -> Bool {
  others = boxes(tab, other_marks)
  boxes(tab, some_marks).all(box => not others.any(other => other.overlaps(box)))
}

test "the toes' fold tag is clear of Otto's shivering feet" {
  tab = open_night(4)
  play(tab, "O<")
  wait(1s)
  expect tab.count(css(".fold-tag")) == 3 and tab.count(css(".sleeper.otto .foot")) == 2
  expect are_apart(tab, ".fold-tag", ".foot")
}
