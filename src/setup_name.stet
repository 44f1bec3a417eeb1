// Decides which names are one setup.
import unicode

const dot_above = '\u{307}'

// Names have one key if they differ only in case. Turkish pairs ı with I and i with İ, where other
// languages pair i with I, so all four count as one letter, whatever other accents it has.
pub fn setup_key(name: Str) -> Text {
  folded = unicode.name_key(name)
  if folded.is_ascii() { return folded }

  var key = "", is_on_i = false
  for char in unicode.nfd(folded).chars {
    if unicode.category(char) is not :nonspacing_mark { is_on_i = char is 'i' | 'ı' }
    if is_on_i and char == dot_above { continue }
    key.push_char(if char == 'ı' { 'i' } else { char })
  }

  key
}
