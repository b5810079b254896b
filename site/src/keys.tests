// A test's tab has only a US keyboard, so these make the events that other layouts send.
import ./turn { Roll }

fn action_of(event: KeyEvent) -> Action? {
  var keyboard = shortcuts.Listener()
  action_for(edit keyboard, event)
}

test "on a Russian layout, the keys in D's and Z's places roll Ada and undo" {
  expect action_of(KeyEvent { key: "в", code: "KeyD" }) == :roll(Roll { who: :ada, toward: :right })
  expect action_of(KeyEvent { key: "я", code: "KeyZ" }) == :undo
}

test "on a French layout, the key that types z undoes, and the one in Z's place does nothing" {
  expect action_of(KeyEvent { key: "z", code: "KeyW" }) == :undo
  expect action_of(KeyEvent { key: "w", code: "KeyZ" }) is none
}

const places = "QWERTYUIOPASDFGHJKLZXCVBNM"

// What the keys in those places type. A dot stands for any punctuation.
const other_alphabets: List<Text> = [
  "й ц у к е н г ш щ з ф ы в а п р о л д я ч с м и т ь",   // Russian
  "Й Ц У К Е Н Г Ш Щ З Ф І В А П Р О Л Д Я Ч С М И Т Ь",   // Ukrainian, with Caps Lock
  ". ς ε ρ τ υ θ ι ο π α σ δ φ γ η ξ κ λ ζ χ ψ ω β ν μ",   // Greek
  ". . ק ר א ט ו ן ם פ ש ד ג כ ע י ח ל ך ז ס ב ה נ מ צ",   // Hebrew
  "ض ص ث ق ف غ ع ه خ ح ش س ي ب ل ا ت ن م ئ ء ؤ ر لا ى ة",  // Arabic
]

test "a letter of any other alphabet acts as the US key in its place, whatever's held with it" {
  held =
    each(KeyEvent {}, KeyEvent { shift: true }, KeyEvent { ctrl: true }, KeyEvent { alt: true })
  for layout in other_alphabets {
    for index, key in layout.words().list() {
      place = places[index..index + 1]
      us_key = KeyEvent { ..held, key: place.lower_ascii(), code: "Key{place}" }
      expect action_of(KeyEvent { ..us_key, key }) == action_of(us_key)
    }
  }
}

test "a Hindi vowel sign or a Thai tone mark acts as the US key in its place" {
  expect action_of(KeyEvent { key: "\u{0946}", code: "KeyZ" }) == :undo
  expect action_of(KeyEvent { key: "\u{0e49}", code: "KeyH" }) == :hint
}

test "a Latin letter, a digit, a sign or a named key goes by what it types, wherever it is" {
  for key in "a d z r h w A é ß ı ł đ 1 ٣ ; ، № Dead Enter ArrowLeft".words() {
    for place in places.chars {
      expect action_of(KeyEvent { key, code: "Key{place}" }) == action_of(KeyEvent { key })
    }
  }
}
