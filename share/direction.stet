// Keeps a typed text and the app's words from reordering each other, if one runs right to left.

// For a text that goes in one of the app's sentences. It then runs the way of its first letter.
pub fn isolated(text: Str) -> Text {
  if not can_reorder(text) { return Text(text) }
  "\u{2068}{balanced(text)}\u{2069}"
}

// Whether it has a direction mark, or anything from the blocks that Unicode keeps for right-to-left
// scripts.
pub fn can_reorder(text: Str) -> Bool {
  text.chars.any(
    c => Int(c) is 0x200f | 0x202a..=0x202e | 0x2066..=0x2069 | 0x590..=0x8ff | 0xfb1d..=0xfdff
      | 0xfe70..=0xfeff | 0x10800..=0x10fff | 0x1e800..=0x1efff
  )
}

// U+2066 to U+2068 each open an isolate, and U+2069 closes one. A pasted text that has just one of
// a pair would otherwise end its own isolate too soon, or leave it open.
pub fn balanced(text: Str) -> Text {
  var kept = "", depth = 0
  for c in text.chars {
    if c is '\u{2066}'..='\u{2068}' { depth += 1 }
    if c == '\u{2069}' {
      if depth == 0 { continue }
      depth -= 1
    }

    kept.push_char(c)
  }

  kept + "\u{2069}".repeat(depth)
}

expect isolated("It’s café") == "It’s café" and isolated("כן") == "\u{2068}כן\u{2069}"
expect balanced("\u{2069}a\u{2066}b\u{2069}\u{2067}c") == "a\u{2066}b\u{2069}\u{2067}c\u{2069}"
