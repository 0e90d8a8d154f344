// Reads a message such as "read_every=10; wave_mode: burst", so that nobody has to retype it.
import unicode

// `values` are by their codes, in lower case. `left_out` has the parts that couldn't be used.
pub data Pasted { values: Map<Text, Text> = Map(), left_out: List<Text> = [] }

pub fn read(message: Str, codes: [Text]) -> Pasted {
  known = codes.map(it => it.lower_ascii())
  parts = message.replace(";", "\n")
    .lines()
    .flat_map(line => parts_of(line, known))
    .map(part => Text(unicode.trim(part)))
    .filter(it => not it.is_empty())
  pairs = parts.filter_map(split).filter(pair => not pair.1.is_empty())
  var pasted = Pasted {}
  for part in parts {
    if split(part) is some((code, value))
        and known.has(code)
        and not value.is_empty()
        and not sets_any(value, known)
        and pairs.all(other => other.0 != code or other.1 == value) {
      pasted.values[code] = value
    } else {
      pasted.left_out.push(part)
    }
  }

  pasted
}

// Only a comma that's before a code and its sign ends a part, or "1,5" would quietly be read as 1.
fn parts_of(line: Str, known: [Text]) -> List<Text> {
  var parts = List<Text>()
  for piece in line.split(',') {
    if parts.is_empty() or (split(piece) is some((code, _)) and known.has(code)) {
      parts.push(piece)
    } else {
      parts[parts.size - 1].add(",{piece}")
    }
  }

  parts
}

// Returns what's before the first sign, in lower case, and what's after it.
fn split(part: Str) -> (Text, Text)? {
  at = try part.bytes.find_where(byte => byte is '=' | ':')
  (unicode.trim(part[..at]).lower_ascii(), unicode.trim(part[at + 1..]))
}

// Returns whether a value has a code in it, as a whole word and with its sign. That's most likely
// another part, which would be lost.
fn sets_any(value: Str, known: [Text]) -> Bool {
  pieces = value.lower_ascii().replace(":", "=").split('=').list()
  pieces[..pieces.size - 1].any(
    piece => known.any(code => ends_with_word(unicode.trim(piece), code))
  )
}

fn ends_with_word(text: Str, word: Str) -> Bool {
  before = text.strip_suffix(word) else return false
  unicode.split_suffix_where(before, char => unicode.is_word_char(char) or char == '_').1.is_empty()
}
