// What staff say about a file.
import unicode

// The name of a company or a deal.
pub type Name = Text where is_label(it, 100), "must be 1 to 100 printable characters, trimmed"

fn is_label(text: Str, max_chars: Int) -> Bool {
  1 <= text.char_count() <= max_chars
    and unicode.trim(text) == text
    and not text.chars.any(char => char.is_unsafe_to_print())
}
