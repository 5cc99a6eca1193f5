// What the input files have in common: lines of words, with comments.
import unicode
import ./route { Airspeed, Lights, max_airspeed }

pub data Source { name: Text, text: Text }

// `location` is a file's name, usually with a line number.
pub data Mistake { location: Text, message: Text }

pub data Line { location: Text, words: List<Text> }

// Some editors begin a line at each of these and others don't, so what follows one in a comment
// could be meant as a step or as more of the comment.
fn is_unusual_break(char: Char) -> Bool {
  char is '\r' | '\u{b}' | '\u{c}' | '\u{85}' | '\u{2028}' | '\u{2029}'
}

// A word with one of these could pass for another word, or for two.
fn is_hidden(char: Char) -> Bool {
  char.is_space() or unicode.category(char) is :control or unicode.is_default_ignorable(char)
}

const plain = ascii_set_where(byte => byte is '\t' | ' '..='~')

// A quick test that most lines pass, and so need no closer look. Unusual breaks are spaces too.
fn has_nothing_hidden(text: [u8]) -> Bool {
  var at = text.skip(0, plain)
  while text.decode_char(at) is some((char, size)) {
    if is_hidden(char) { return false }
    at = text.skip(at + size, plain)
  }

  true
}

fn code_text(char: Char) -> Text { "U+{Int(char).hex(4).upper_ascii()}" }

fn Line.check_characters(self, text: Str) {
  if text.trim().chars.first_where(is_unusual_break) is some(char) {
    fail @mistake("this has a line break, {code_text(char)}, that isn't LF or CR LF")
  }

  for at, word in @words {
    char = word.chars.first_where(is_hidden) else continue
    fail @mistake(
      "word {at + 1} has {code_text(char)}, which is invisible or an unusual space; type that word again"
    )
  }
}

// Returns the lines that have any words.
pub fn Source.lines(self) -> List<Line> {
  texts = @text.lines()  // This skips one byte-order mark.
  ends_in_digit = @text.bytes.last() is some(byte) and byte.is_digit()
  var lines = List<Line>()
  for index, text in texts {
    (code, comment) = text.cut('#')
    line = Line { location: "{@name}:{index + 1}", words: code.words().map(word => "{word}") }
    if not has_nothing_hidden(text) { line.check_characters(text) }

    last_word = line.words.last() else continue
    if comment is not none and code.ends_with(last_word) {
      fail line.mistake(
        "`{last_word}` has a `#` joined to it; remove that, or put a space before it to begin a comment"
      )
    }

    if ends_in_digit and index == texts.size - 1 and comment is none {
      fail line.mistake(
        "the file ends in a digit, so it may be cut short; if it's whole, end this line"
      )
    }

    lines.push(line)
  }

  lines
}

pub fn Line.mistake(self, message: Str) -> Mistake { Mistake { location: @location, message } }

// The mistake for a line that has none of the `forms` that are allowed where it stands. If its
// first word is right, this shows just the forms that start with that word.
pub fn Line.unexpected(self, forms: [Text]) -> Mistake {
  close = forms.filter(form => form.cut(' ').0 == @words[0])
  if not close.is_empty() { return @mistake("expected `{close.join("` or `")}`") }

  var keywords = List<Text>()
  for form in forms { keywords.push_unique(form.cut(' ').0) }
  @mistake("`{@words[0]}` can't be used here; expected one of: {keywords.join(", ")}")
}

pub fn Line.whole_number(self, word: Str, what: Str, low: Int, high: Int) -> Int {
  claim if succeeds { low <= result <= high }

  if word.to_int() is some(number) and low <= number <= high { return number }
  range = if high == Int.max_value() { "of at least {low}" } else { "from {low} to {high}" }
  fail @mistake("{what} has to be a whole number {range}, not `{word}`")
}

pub fn Line.count(self, word: Str, what: Str, low: Int) -> Int {
  @whole_number(word, what, low, Int.max_value())
}

pub fn Line.airspeed(self, word: Str) -> Airspeed {
  @whole_number(word, "a speed", 1, max_airspeed)
}

pub fn Line.lights(self, word: Str) -> Lights {
  Lights.from_name(word) else fail @mistake("lights are `on` or `off`, not `{word}`")
}

test "comments, blank lines, tabs, CR LF and a byte-order mark are skipped" {
  source = Source { name: "f", text: "\u{feff}a  b\t#c#\r\n\r\n # d\n\te\tf" }
  expect source.lines()
    == [Line { location: "f:1", words: ["a", "b"] }, Line { location: "f:4", words: ["e", "f"] }]
}
