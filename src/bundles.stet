// Packs a neighbor's mail into bundles that are within its size limit.
import ./message { MailKey }

// A message, and the line that stands for it in a bundle.
pub data Letter { key: MailKey, line: Text }

// Leaves out each letter that's over the limit by itself.
pub fn sendable(take letters: List<Letter>, max_bytes: Size) -> List<Letter> {
  claim result == (old letters).filter(letter => letter.line.size <= max_bytes)

  letters.retain(letter => letter.line.size <= max_bytes)
  letters
}

// Returns as many letters from the front as fit in one bundle.
pub fn fill(letters: [Letter], max_bytes: Size) -> [Letter] {
  claim result == letters.first_items(result.size) and bytes_in(result) <= max_bytes
  claim if letters.get(result.size) is some(next) { bytes_in(result) + next.line.size > max_bytes }

  var used = 0
  for at, next in letters {
    if used + next.line.size > max_bytes { return letters[..at] }
    used += next.line.size
  }

  letters
}

// Returns what's sent between a bundle's heading and its END.
pub fn text_of(bundle: [Letter]) -> Text {
  claim result == bundle.flat_map(letter => letter.line.bytes)
  claim result.size == bytes_in(bundle)

  var text = ""
  for letter in bundle { text.add(letter.line) }
  text
}

pub spec fn bytes_in(bundle: [Letter]) -> Int { bundle.sum(letter => letter.line.size) }
