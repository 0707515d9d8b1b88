// Packs a neighbor's mail into bundles that are within its size limit.
import ./message { MailKey }

// A message, and the line that stands for it in a bundle.
pub data Letter { key: MailKey, line: Text }

pub type Bundle = List<Letter>

// Fills each bundle in turn. A letter that's over the limit by itself is left out.
pub fn pack(letters: [Letter], max_bytes: Size) -> List<Bundle> {
  claim every bundle in result { not bundle.is_empty() and bytes_in(bundle) <= max_bytes }

  // Every letter that fits is packed once, in order.
  claim joined(result) == letters.filter(letter => letter.line.size <= max_bytes)

  var full = List<Bundle>(), current = List<Letter>(), used = 0
  for at, next in letters {
    invariant used == bytes_in(current) and 0 <= used <= max_bytes
    invariant joined(full) + current
      == letters[..at].filter(letter => letter.line.size <= max_bytes)

    if next.line.size > max_bytes { continue }
    if used + next.line.size > max_bytes {
      full.push(replace(edit current, []))
      used = 0
    }

    current.push(next)
    used += next.line.size
  }

  if not current.is_empty() { full.push(current) }
  full
}

// Returns what's sent between a bundle's heading and its END.
pub fn text_of(bundle: [Letter]) -> Text {
  claim result == bundle.flat_map(letter => letter.line.bytes)
  claim result.size == bytes_in(bundle)

  var text = ""
  for letter in bundle { text.add(letter.line) }
  text
}

pub spec fn bytes_in(bundle: [Letter]) -> Int { bundle.sum(letter => letter.line.size) }

pub spec fn joined(bundles: [Bundle]) -> [Letter] { bundles.flat_map(bundle => bundle) }
