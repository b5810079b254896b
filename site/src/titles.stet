// How a made night's title is measured and shown.
import unicode

// No alphabet's characters need more. A letter with thousands of marks would hang the browser.
const most_codes_in_a_character = 32

// Invisible characters aren't trimmed, since that would change the ids of nights that are kept.
pub fn title_length(title: Str) -> Int {
  if title.chars.all(is_invisible) { return 0 }
  characters = unicode.graphemes(unicode.trim(title)).list()
  characters.sum(character => character.char_count().ceil_div(most_codes_in_a_character))
}

fn is_invisible(code: Char) -> Bool {
  code.is_space() or unicode.category(code) == :control or unicode.is_default_ignorable(code)
}

const line_breaks: List<Text> = [
  "\r\n",
  "\n",
  "\r",
  "\u{b}",
  "\u{c}",
  "\u{85}",
  "\u{2028}",
  "\u{2029}",
]

// A title is kept and linked with its line breaks, but they're shown as spaces.
pub fn shown_title(title: Str) -> Text {
  var shown: Text = title
  for line_break in line_breaks { shown = shown.replace(line_break, " ") }
  shown
}
