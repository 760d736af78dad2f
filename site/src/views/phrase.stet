// Text that never breaks between a figure and its unit, or within a side's name.
import ../rules/lengths { Unit }

pub view Phrase(text: Str) {
  for index, (words, length) in pieces(text) key index {
    {words}
    if not length.is_empty() { <span class="unbroken">{length}</span> }
  }
}

// Returns each length or side with the words that lead up to it, and then the words that are left.
fn pieces(text: Str) -> List<(Text, Text)> {
  words = text.split(' ').list()
  var found = List<(Text, Text)>()
  var start = 0, at = 0
  for i, word in words {
    if word.replace(",", "").to_float() is not none
        and words.get(i + 1) is some(next)
        and is_unit(next) {
      end = at + word.size + 1 + next.size
      found.push((text[start..at], text[at..end]))
      start = end
    } else if is_side(word) {
      found.push((text[start..at], word))
      start = at + word.size
    }

    at += word.size + 1
  }

  found.push((text[start..], ""))
  found
}

fn is_unit(word: Str) -> Bool {
  Unit.all.any(unit => ["", ",", ".", "²"].any(mark => word == "{unit.name}{mark}"))
}

fn is_side(word: Str) -> Bool {
  word.size > 0 and word[0] is 'A'..='Z' and word[1..].starts_with("–")
}

test pieces {
  ""                             => [("", "")]
  "6 mm woven mesh"              => [("", "6 mm"), (" woven mesh", "")]
  "on A–B, F–A"                  => [("on ", "A–B,"), (" ", "F–A"), ("", "")]
  "Rock 1 is 2.9 m, by 8,200 m²" => [("Rock 1 is ", "2.9 m,"), (" by ", "8,200 m²"), ("", "")]
}
