// Each row has the ways to type one letter.
const letters: List<List<Text>> = [
  ["カ", "ｶ"],
  ["ハ", "ﾊ"],
  ["ウ", "ｳ"],
  ["ン", "ﾝ"],
  ["か"],
  ["は"],
  ["a", "A", "ａ", "Ａ"],
  ["- ", "－\u{3000}"],
]

// No mark, and then each voicing mark as a combining, a half-width and a full-width character.
const marks: List<List<Text>> = [
  ["", "\u{200b}"],
  ["\u{3099}", "\u{ff9e}", "\u{309b}", "\u{200b}\u{309b}"],
  ["\u{309a}", "\u{ff9f}", "\u{309c}", "\u{200b}\u{309c}"],
]

// A row of `letters`, and one of `marks`.
type Sound = (Int, Int)

fn sounds() -> List<Sound> {
  List.filled_by(letters.size * marks.size, at => (at / marks.size, at % marks.size))
}

// The last is with the mark built in, if Unicode has such a letter.
fn spellings_of(sound: Sound) -> List<Text> {
  typed = letters[sound.0].flat_map(letter => marks[sound.1].map(mark => letter + mark))
  typed + [unicode.nfc(typed[0])]
}

test "two names have one key just if they have the same letters and marks" {
  var all_keys = Set<Text>()
  for first in sounds() {
    for second in sounds() {
      keys = Set.of(spellings_of(first)
        .flat_map(start => { spellings_of(second).map(end => spelling_key(start + end)) }))

      expect keys.size == 1
      all_keys.add_all(keys)
    }
  }

  expect all_keys.size == sounds().size * sounds().size
}
