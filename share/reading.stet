// How a text reads, without the invisible marks that can come with pasting.
import unicode

// Texts that read the same give the same result.
pub fn as_read(text: Str) -> Text { unicode.words(unicode.nfc(without_marks(text))).join(" ") }

pub fn looks_blank(text: Str) -> Bool {
  text.chars.all(c => unicode.is_default_ignorable(c) or c.is_space())
}

pub fn without_marks(text: Str) -> Text {
  var seen = ""
  for c in text.chars {
    if not is_unseen_mark(c) { seen.push_char(c) }
  }

  seen
}

pub fn is_unseen_mark(c: Char) -> Bool {
  unicode.is_default_ignorable(c) and not can_change_a_word(Int(c))
}

// These are invisible, but they can change a word's shape or an emoji.
fn can_change_a_word(code: Int) -> Bool {
  match code {
    0x200c | 0x200d => true  // the non-joiner and the joiner
    0x180b..=0x180d | 0x180f | 0xfe00..=0xfe0f | 0xe0100..=0xe01ef => true  // variation selectors
    0xe0001 | 0xe0020..=0xe007f => true  // tags
    else => false
  }
}
