// Decides whether two names are one pilot, for tows and landings alike.
import unicode

const dot_above = '\u{307}'

// They may differ in capitals, in spaces at their ends, and in how an accent is encoded. ß is ss,
// and i, ı, I and İ are one letter.
pub fn are_one(one: Str, other: Str) -> Bool {
  // Each reply compares all of its glider's names again, so the usual cases build no keys.
  if one == other { return true }
  if one.is_ascii() and other.is_ascii() {
    return unicode.trim(one).equals_no_case_ascii(unicode.trim(other))
  }

  key(one) == key(other)
}

// `unicode.name_key` does all but the i: it keeps ı, and makes İ an i with a dot on top.
fn key(name: Str) -> Text {
  var letters = "", is_on_i = false
  for c in unicode.nfd(unicode.name_key(name)).chars {
    if is_on_i and c == dot_above { continue }
    letters.push_char(if c == 'ı' { 'i' } else { c })
    is_on_i = c is 'i' | 'ı' or (is_on_i and comes_before_a_dot(c))
  }

  letters
}

// NFD puts an accent that's below a letter, as in į, between that letter and its dot.
fn comes_before_a_dot(c: Char) -> Bool {
  c >= '\u{300}' and not unicode.nfd("{dot_above}{c}").starts_with("{dot_above}")
}
