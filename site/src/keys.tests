// Which shortcut a key stands for. test/layouts.mjs presses some of these in the page.
import widgets/shortcuts

// The letter keys of a US keyboard, a row at a time.
const places = "QWERTYUIOPASDFGHJKLZXCVBNM"

// Runs of letters in Greek, Cyrillic, Armenian, Hebrew, Arabic, Devanagari with its vowel signs,
// Thai, Georgian and Hangul.
const other_alphabets = [
  "αω",
  "ΑΡ",
  "аџ",
  "ЀЯ",
  "աֆ",
  "את",
  "ءغ",
  "अह",
  "\u{93e}\u{94c}",
  "กฮ",
  "აჰ",
  "ㄱㅣ",
]

fn heard(key: Str, place: Char, shift: Bool) -> Text? {
  shortcuts.keys_of(as_shortcut(KeyEvent { key, code: "Key{place}", shift }))
}

fn on_us_keyboard(key: Str, shift: Bool) -> Text? { shortcuts.keys_of(KeyEvent { key, shift }) }

fn each_between(ends: Str) -> List<Text> {
  [first, last] = ends.chars.list() else panic("a run has two ends")
  List.filled_by(Int(last) - Int(first) + 1, i => "{Char(Int(first) + i)}")
}

test "a letter of another alphabet stands for the US key in its place" {
  shift = each(false, true)
  for letter in other_alphabets.flat_map(each_between) + ["لا"] {
    for place in places.chars {
      expect heard(letter, place, shift) == on_us_keyboard("{place}".lower_ascii(), shift)
    }
  }
}

// Those are ASCII, accented Latin letters and signs such as µ, other scripts' digits and
// punctuation, an accent by itself, and keys that have names.
test "any other key stands for what it gives, wherever it is" {
  shift = each(false, true)
  given = [" ~", "¡ɏ", "Ḁỹ", "๐๙"].flat_map(each_between)
  for key in given + ["؟", "։", "\u{301}", "Escape", "Dead", "Process", ""] {
    for place in places.chars {
      expect heard(key, place, shift) == on_us_keyboard(key, shift)
    }
  }
}

test "a letter of another alphabet is no shortcut if a US keyboard has no letter in its place" {
  event = KeyEvent { key: "ж", code: each("Semicolon", "") }
  expect shortcuts.keys_of(as_shortcut(event)) is not some("m" | "p" | "r" | "v" | "escape")
}
