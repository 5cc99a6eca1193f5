// The characters that a file may not have, since a person couldn't see them for what they are.
import unicode

// Returns what's wrong with the characters of a line. `words` are those before its comment. It's
// inline so that most lines, which have no suspect, cost no call.
pub inline fn character_problem(line: Str, words: [Text]) -> Text? {
  if not has_suspect(line) { return none }

  if line.trim().chars.first_where(is_unusual_break) is some(char) {
    return "this has a line break, {code_text(char)}, that isn't LF or CR LF"
  }

  for at, word in words {
    char = word.chars.first_where(is_hidden) else continue
    return "word {at + 1} has {code_text(char)}, which is invisible or an unusual space; type that word again"
  }

  none
}

// Some editors begin a line at each of these and others don't, so what follows one in a comment
// could be meant as a step or as more of the comment.
fn is_unusual_break(char: Char) -> Bool {
  char is '\r' | '\u{b}' | '\u{c}' | '\u{85}' | '\u{2028}' | '\u{2029}'
}

// A word with one of these could pass for another word, or for two.
fn is_hidden(char: Char) -> Bool {
  char.is_space() or unicode.category(char) is :control or unicode.is_default_ignorable(char)
}

// A line with no suspect character gets no closer look. So this has to name every kind of character
// that `character_problem` reports, or that kind would be let through.
fn is_suspect(char: Char) -> Bool { is_unusual_break(char) or is_hidden(char) }

// Spaces and tabs are never in a word, so they needn't be looked at.
const harmless = ascii_set_where(byte => byte is ' ' | '\t' or not is_suspect(Char(byte)))

// Most lines are all harmless ASCII, which this skips without decoding it.
fn has_suspect(line: [u8]) -> Bool {
  var at = line.skip(0, harmless)
  while line.decode_char(at) is some((char, size)) {
    if is_suspect(char) { return true }
    at = line.skip(at + size, harmless)
  }

  false
}

fn code_text(char: Char) -> Text { "U+{Int(char).hex(4).upper_ascii()}" }
