// The two wordings, with the words that differ marked.
import diff
import ../../share/question { Wording }
import ../../share/reading { is_unseen_mark, without_marks }
import ../../share/sides { Pair, Side }

// `footer` draws what goes under each wording.
pub view Wordings(wordings: Pair<Wording>, footer: view(Side) = view(_side) {}) {
  <div class="pair">
    for side in Side.all key side {
      <div class="wording side-{side.name}">
        <SideLabel side={side}/>
        <MarkedWording wordings={wordings} side={side}/>
        footer(side)
      </div>
    }
  </div>
}

pub view SideLabel(side: Side) {
  <span class="side-label side-{side.name}">"Wording {side.letter}"</span>
}

pub view MarkedWording(wordings: Pair<Wording>, side: Side) {
  <blockquote dir="auto">
    for i, phrase in phrases(wordings, side) key i {
      if phrase.is_shared { {phrase.text} } else { <mark>{phrase.text}</mark> }
    }
  </blockquote>
}

data Phrase { text: Text, is_shared: Bool }

// Invisible marks aren't compared, but they're still drawn, since they can set a text's direction.
fn phrases(wordings: Pair<Wording>, side: Side) -> List<Phrase> {
  only_in_other: diff.ChangeKind = if side is :a { :added } else { :removed }
  var rest: Str = wordings.at(side), found = List<Phrase>()
  for segment in diff.words(without_marks(wordings.a), without_marks(wordings.b)) {
    if segment.kind == only_in_other { continue }
    size = size_with_marks(rest, segment.text.size)
    found.push(Phrase { text: rest[..size], is_shared: segment.kind is :same })
    rest = rest[size..]
  }

  found + [Phrase { text: rest, is_shared: true }]
}

// How many bytes it takes, from the start of `text`, to get `seen` that aren't marks.
fn size_with_marks(text: Str, seen: Int) -> Int {
  var size = 0, left = seen
  for c in text.chars {
    if left == 0 { break }
    size += c.utf8_size()
    if not is_unseen_mark(c) { left -= c.utf8_size() }
  }

  size
}

test "marking a wording doesn't change it" (wordings: Pair<Wording>, side: Side) {
  expect phrases(wordings, side).map(phrase => phrase.text).join("") == wordings.at(side)
}

test "an invisible mark doesn't change which words are marked" (side: Side, at: u8) {
  plain = Pair<Wording> { a: "Is it fair to them?", b: "Is it just to them?" }
  (place, mark) =
    (Int(at) % (plain.a.size + 1), each("\u{200b}", "\u{202a}", "\u{34f}", "\u{3164}"))
  pasted = Pair<Wording> { ..plain, a: "{plain.a[..place]}{mark}{plain.a[place..]}" }
  marked = phrases(pasted, side).filter(it => not it.is_shared).map(it => it.text.replace(mark, ""))
  expect marked == [if side is :a { "fair" } else { "just" }]
  expect phrases(pasted, side).map(phrase => phrase.text).join("") == pasted.at(side)
}
