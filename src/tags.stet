// What staff say about a file.
import json { Json }
import unicode

pub type FileId = Text

// The name of a company or a deal.
pub type Name = Text where is_label(it, 100), "must be 1 to 100 printable characters, trimmed"

pub type FileName = Text where is_label(it, 255), "must be 1 to 255 printable characters, trimmed"

pub type Owners = List<Name> where 1 <= it.size <= 20, "must list 1 to 20 companies"
pub type Deals = List<Name> where it.size <= 20, "must list at most 20 deals"
pub type Attachments = List<FileId> where it.size <= 100, "must list at most 100 files"

// No field has a default, so a request that forgets one can't quietly loosen it.
pub data Tags is Json { owners: Owners, deals: Deals, requires: Attachments, confidential: Bool }

// Names have the same key if they differ only in width, case, how a mark was typed, or characters
// that can't be seen.
pub fn spelling_key(name: Str) -> Text {
  visible = unicode.split_where(name, char => unicode.is_default_ignorable(char)).join("")

  // NFKC would put a space before a full-width voicing mark, and so keep it from its letter.
  combining = visible.replace("\u{309b}", "\u{3099}").replace("\u{309c}", "\u{309a}")
  unicode.name_key(unicode.nfkc(combining))
}

fn is_label(text: Str, max_chars: Int) -> Bool {
  1 <= text.char_count() <= max_chars
    and unicode.trim(text) == text
    and not text.chars.any(char => char.is_unsafe_to_print())
}
