// Decides whether two names are one pilot, for tows and landings alike.
import unicode
import ./entries { Label }

const dot_above = '\u{307}'

// `name` is as it was sent. Two names are one pilot if they have the same `key`, which ignores
// capitals, spaces at the ends, and how an accent is encoded. ß is ss, and i, ı, I and İ are one
// letter.
pub type Pilot { pub readonly name: Label, key: Text }

// Each reply copies its glider's movements, so the copies share their pilots.
pub fn named(name: Label) -> Frozen<Pilot> { Frozen.of(Pilot { name, key: key_of(name) }) }

// A name that's left out fits any pilot.
pub spec fn could_be_one(first: Frozen<Pilot>?, second: Frozen<Pilot>?) -> Bool {
  one = first else return true
  other = second else return true
  one.key == other.key
}

// Whether both name a pilot, and not the same one.
pub fn differ(first: Frozen<Pilot>?, second: Frozen<Pilot>?) -> Bool {
  claim result == not could_be_one(first, second)

  first is some(one) and second is some(other) and one.key != other.key
}

// `unicode.name_key` does all but the i: it keeps ı, and makes İ an i with a dot on top.
fn key_of(name: Str) -> Text {
  var letters = "", is_on_i = false
  for c in unicode.nfd(unicode.name_key(name)).chars {
    if is_on_i and c == dot_above { continue }
    letters.push_char(if c == 'ı' { 'i' } else { c })
    is_on_i = c is 'i' | 'ı' or (is_on_i and comes_before_a_dot(c))
  }

  letters
}

// NFD puts an accent that's below a letter, as in į, between that letter and its dot.
fn comes_before_a_dot(c: Char) -> Bool {
  c >= '\u{300}' and not unicode.nfd("{dot_above}{c}").starts_with("{dot_above}")
}
