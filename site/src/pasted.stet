// Reads a message such as "read_every=10; wave_mode: burst", so that nobody has to retype it.
import unicode

// `values` are by their codes, in lower case. `left_out` has the parts that couldn't be used.
pub data Pasted { values: Map<Text, Text> = Map(), left_out: List<Text> = [] }

// A comma doesn't end a part, since "1,5" would then quietly be read as 1.
pub fn read(message: Str, codes: [Text]) -> Pasted {
  parts = message.replace(";", "\n")
    .lines()
    .map(line => Text(unicode.trim(line)))
    .filter(it => not it.is_empty())
  pairs = parts.filter_map(split)
  var pasted = Pasted {}
  for part in parts {
    if split(part) is some((code, value))
        and codes.any(known => known.lower_ascii() == code)
        and pairs.all(other => other.0 != code or other.1 == value) {
      pasted.values[code] = value
    } else {
      pasted.left_out.push(part)
    }
  }

  pasted
}

fn split(part: Str) -> (Text, Text)? {
  at = try part.bytes.find_where(byte => byte is '=' | ':')
  value = unicode.trim(part[at + 1..])
  if value.is_empty() { none } else { (part[..at].trim().lower_ascii(), value) }
}
