// Decides when two names are one material. NOTES.md lists what's ignored.
import unicode

// Two names are one material exactly when their keys are equal. A row whose name doesn't match is
// another material's, so the key leaves out what's easy to miss in a spreadsheet: case, invisible
// characters and the way that the name is typeset.
pub fn key_of(name: Str) -> Text {
  var plain = ""
  for char in unicode.nfkc(name).chars {
    if plain_form(char) is some(shown) { plain.push_char(shown) }
  }

  with_one_i(unicode.name_key(plain.words().list().join(" ")))
}

const dot_above: Char = '\u{307}'

// Folding case leaves ı as it is, and turns İ into an i and a separate dot. This makes both an i.
fn with_one_i(take folded: Text) -> Text {
  // This is only for speed. The rest would give such a name back as it is, but taking every name
  // apart slows down a large file of limits.
  if not folded.contains("ı") and not folded.contains("{dot_above}") { return folded }

  var key = "", is_over_i = false
  for char in unicode.nfd(folded.replace("ı", "i")).chars {
    if char == dot_above and is_over_i { continue }
    is_over_i = char == 'i' or (is_over_i and goes_before_dot(char))
    key.push_char(char)
  }

  unicode.name_key(key)  // This puts the accents back on their letters, as they are in `folded`.
}

// Whether it's a mark that Unicode sorts between a letter and its dot, as it does those below.
fn goes_before_dot(char: Char) -> Bool { unicode.nfd("{dot_above}{char}") == "{char}{dot_above}" }

// The character as a keyboard has it, or none if it's invisible.
fn plain_form(char: Char) -> Char? {
  category = unicode.category(char)
  if char.is_space() { return ' ' }
  if category is :dash_punctuation or char == '−' { return '-' }
  if char is '‘' | '’' | '‚' | '‛' { return '\'' }
  if char is '“' | '”' | '„' | '\u{201f}' { return '"' }
  if category is :format or unicode.is_default_ignorable(char) or char.is_unsafe_to_print() {
    return none
  }

  char
}
