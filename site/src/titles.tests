// Odd titles, wherever they come from.
import test_tabs { css, open_blank_tab, open_tab, wait }
import ./calendar { nights }
import ./fitness { id_of }
import ./plan { Plan }
import ./testing/driving { link_to, open_editor, store_diary, text_of, verdict, your_nights }

with test_tabs

fn titled(title: Str) -> Plan { Plan { ..nights[0].plan(), title } }

const invisible = "\u{200b} \u{2060}"

test "the editor calls an invisible title empty, but not an emoji that has a joiner in it" {
  astronaut = "\u{1f469}\u{200d}\u{1f680}"
  tab = open_tab("/")
  open_editor(tab)
  tab.type("Title", invisible)
  expect verdict(tab) == "The title is empty." and tab.is_disabled("Play")
  tab.type("Title", astronaut)
  expect verdict(tab) == "It can be done in 3."
  tab.click("Play")
  expect text_of(tab, "h2") == astronaut and your_nights(tab) == "1 {astronaut}"
}

test "a link with an invisible title doesn't work, and adds nothing" {
  tab = open_tab(link_to(titled(each(invisible, "\u{200b}", "\u{7}"))))
  wait(1s)
  expect text_of(tab, "h2, .news")
    == "Night 1 The burrito | That link doesn't work, so no night was added."
  expect your_nights(tab) == ""
}

test "a night that's already kept under an invisible title is unfit, and costs no other" {
  (blank, named) = (id_of(titled(invisible)), id_of(titled("{invisible}x{invisible}")))
  tab = open_blank_tab()
  tab.store(:local, blank, "1")
  tab.store(:local, named, "2")
  store_diary(tab, best: (named, 3), last_opened: blank)
  tab.visit("/")
  wait(1s)
  expect text_of(tab, "h2") == "Night 1 The burrito"
  tab.click("Nights")
  wait(1s)
  expect tab.count(css(".made-night")) == 1 and text_of(tab, ".made-night small") == "in 3"
}
