// Which names and e-mail addresses FIND takes to be the same.
import sha256
import unicode

// Two texts match if their keys do. It's a hash because an index limits the size of its keys.
pub fn key_for(text: Str) -> [u8; 32] {
  sha256.sha256(with_plain_i(unicode.words(unicode.name_key(text)).join(" ")))
}

const dot_above: Char = '\u{307}'

// In lower case, ı stays as it is, and İ becomes an i with one more dot, which may follow an
// accent.
fn with_plain_i(lower: Str) -> Text {
  var plain = "", is_on_i = false
  for c in unicode.nfd(lower).chars {
    if unicode.category(c) is not :nonspacing_mark { is_on_i = c is 'i' | 'ı' }
    if is_on_i and c == dot_above { continue }
    plain.push_char(if c == 'ı' { 'i' } else { c })
  }

  plain
}
