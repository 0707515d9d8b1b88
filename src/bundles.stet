// Packs a neighbor's mail into bundles that are within its size limit.
import ./message { MailKey }

// A message, and the line that stands for it in a bundle.
pub data Letter { key: MailKey, line: Text }

// Leaves out each letter that's over the limit by itself.
pub fn sendable(take letters: List<Letter>, max_bytes: Size) -> List<Letter> {
  claim result == (old letters).filter(letter => letter.line.size <= max_bytes)

  letters.retain(letter => letter.line.size <= max_bytes)
  letters
}

// Returns as many letters from the front as fit in one bundle. A suspect shares it with no other.
pub fn fill(letters: [Letter], max_bytes: Size, suspects: Set<MailKey>) -> [Letter] {
  claim result == letters.first_items(result.size) and bytes_in(result) <= max_bytes
  claim result.size <= 1 or every letter in result { not suspects.has(letter.key) }
  claim if letters.get(result.size) is some(next) { shuts_out(result, next, max_bytes, suspects) }

  var used = 0
  for at, next in letters {
    if used + next.line.size > max_bytes { return letters[..at] }
    if suspects.has(next.key) { return letters[..max(at, 1)] }
    used += next.line.size
  }

  letters
}

// The next letter wouldn't fit, or would leave a suspect sharing the bundle.
pub spec fn shuts_out(
  bundle: [Letter],
  next: Letter,
  max_bytes: Size,
  suspects: Set<MailKey>,
) -> Bool {
  bytes_in(bundle) + next.line.size > max_bytes
    or (bundle.first() is some(first) and (suspects.has(first.key) or suspects.has(next.key)))
}

// Returns what's sent between a bundle's heading and its END.
pub fn text_of(bundle: [Letter]) -> Text {
  claim result == bundle.flat_map(letter => letter.line.bytes)
  claim result.size == bytes_in(bundle)

  var text = ""
  for letter in bundle { text.add(letter.line) }
  text
}

pub spec fn bytes_in(bundle: [Letter]) -> Int { bundle.sum(letter => letter.line.size) }
