import test_tabs { BrowserTab, css, open_blank_tab, open_tab, wait }
import ./testing/driving { open_night, text_of, x_of }

with test_tabs

fn x_over(column: F64) -> F64 { column * 100.0 + 50.0 }

fn drag_through(tab: BrowserTab, columns: [F64]) {
  for index, column in columns {
    tab.point_at(css(".picture"), x_over(column), 150.0)
    if index == 0 { tab.pointer_down() }
  }

  tab.pointer_up()
  wait(1s)
}

test "dragging a sleeper rolls them one square, however far the drag goes" {
  tab = open_tab("/")
  drag_through(tab, [4.0, 1.0])
  drag_through(tab, [0.0, 0.5])
  expect x_of(tab, ".sleeper.ada") == 150.0 and x_of(tab, ".sleeper.otto") == 350.0
}

test "a click, a drag that comes back, and a drag of nobody all do nothing" {
  tab = open_tab("/")
  drag_through(tab, [4.0])
  drag_through(tab, [4.0, 3.0, 3.9])
  drag_through(tab, [2.0, 3.0])
  expect tab.is_disabled("Undo")
}

test "a canceled touch rolls nobody, and a second finger is ignored" {
  tab = open_blank_tab()
  tab.add_touch_screen()
  tab.visit("/")
  picture = css(".picture")
  tab.finger_down(picture, x_over(4.0), 150.0)
  tab.finger_move(picture, x_over(3.0), 150.0)
  expect x_of(tab, ".forecast .otto") == 350.0
  tab.cancel_touch()
  expect tab.count(css(".forecast")) == 0 and tab.is_disabled("Undo")

  tab.finger_down(picture, x_over(0.0), 150.0)
  tab.finger_move(picture, x_over(1.0), 150.0)
  tab.finger_down(picture, x_over(4.0), 150.0, finger: 2)
  tab.finger_up(finger: 2)
  expect tab.is_disabled("Undo")
  tab.finger_up()
  expect text_of(tab, ".news") == "Ada pays out a wrap."
}

test "pointing at a button shows the whole pileup, without playing it" {
  tab = open_night(4)
  tab.hover("Roll Ada left")
  expect x_of(tab, ".forecast .ada") == 250.0 and x_of(tab, ".forecast .otto") == 850.0
  expect tab.attribute(css(".forecast .toes"), "x") == "210"
  expect tab.attribute(css(".forecast .toes"), "width") == "480"
  expect tab.is_disabled("Undo")
  tab.hover("Hint")
  expect tab.count(css(".forecast")) == 0
  tab.hover("Roll Otto left")
  tab.click("Roll Otto left")
  wait(1s)
  expect tab.count(css(".forecast")) == 0
}

test "a button that was pointed at when the night was won leaves no sketch behind" {
  tab = open_tab("/")
  tab.hover("Roll Ada right")
  for key in ["d", "d", "left"] { tab.press(key) }
  tab.hover("Rules")
  tab.press("r")
  expect tab.count(css(".forecast")) == 0
}

// The browser takes the mouse away like this for a context menu, and never says that it was let go.
test "a press on Ada that the browser takes over doesn't roll her at the next click" {
  tab = open_tab("/")
  picture = css(".picture")
  tab.point_at(picture, x_over(0.0), 150.0)
  tab.pointer_down()
  tab.fire_event(picture, "lostpointercapture")
  tab.point_at(picture, x_over(4.0), 150.0)
  tab.pointer_up()
  expect text_of(tab, ".tally") == "0 rolls · it can be done in 3"
}

type Interruption = nothing | capture_lost | canceled | fall_undone

test "a drag is sketched and played only if nothing interrupts it, and the next drag is its own" {
  set_time_limit(120s)
  interruption = each(Interruption.all)
  (from, to) = each((0.0, 1.0), (4.0, 3.0))
  tab = open_tab("/")
  picture = css(".picture")
  tab.point_at(picture, x_over(from), 150.0)
  tab.pointer_down()
  tab.point_at(picture, x_over(to), 150.0)
  match interruption {
    :nothing => {}
    :capture_lost => tab.fire_event(picture, "lostpointercapture")
    :canceled => tab.fire_event(picture, "pointercancel")
    :fall_undone => for key in ["right", "z"] { tab.press(key) }
  }

  wait(1s)
  expect tab.is_visible(css(".forecast")) == (interruption == :nothing)
  tab.pointer_up()
  expect tab.is_enabled("Undo") == (interruption == :nothing)
  tab.press("z")
  drag_through(tab, [4.0, 3.0])
  expect x_of(tab, ".sleeper.ada") == 50.0 and x_of(tab, ".sleeper.otto") == 350.0
}
