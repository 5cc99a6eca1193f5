// What the input files have in common: lines of words, with comments.
import ./characters { character_problem }
import ./route { Airspeed, Lights, max_airspeed }

pub data Source { name: Text, text: Text }

// `location` is a file's name, usually with a line number.
pub data Mistake { location: Text, message: Text }

pub data Line { location: Text, words: List<Text> }

// Returns the lines that have any words.
pub fn Source.lines(self) -> List<Line> {
  texts = @text.lines()  // This skips one byte-order mark.
  var lines = List<Line>()
  for index, text in texts {
    line = read_line("{@name}:{index + 1}", text)
    if not line.words.is_empty() { lines.push(line) }
  }

  if may_be_cut_short(@text) {
    fail Mistake {
      location: "{@name}:{texts.size}",
      message: "the file ends in a digit, so it may be cut short; if it's whole, end this line",
    }
  }

  lines
}

// Splits a line into the words before its comment. It's inline because it runs for every line.
inline fn read_line(take location: Text, text: Str) -> Line {
  (code, comment) = text.cut('#')
  line = Line { location, words: code.words().map(word => "{word}") }
  if character_problem(text, line.words) is some(problem) { fail line.mistake(problem) }
  if comment is not none and line.words.last() is some(word) and code.ends_with(word) {
    fail line.mistake(
      "`{word}` has a `#` joined to it; remove that, or put a space before it to begin a comment"
    )
  }

  line
}

// Whether a file's very last character is a digit, outside a comment.
fn may_be_cut_short(text: Str) -> Bool {
  last_line = text.cut_last('\n').1 else text
  last_line.bytes.last() is some(byte) and byte.is_digit() and not last_line.has('#')
}

pub fn Line.mistake(self, message: Str) -> Mistake { Mistake { location: @location, message } }

// The mistake for a line that has none of the `forms` that are allowed where it stands. If its
// first word is right, this shows just the forms that start with that word.
pub fn Line.unexpected(self, forms: [Text]) -> Mistake {
  close = forms.filter(form => form.cut(' ').0 == @words[0])
  if not close.is_empty() { return @mistake("expected `{close.join("` or `")}`") }

  var keywords = List<Text>()
  for form in forms { keywords.push_unique(form.cut(' ').0) }
  @mistake("`{@words[0]}` can't be used here; expected one of: {keywords.join(", ")}")
}

pub fn Line.whole_number(self, word: Str, what: Str, low: Int, high: Int) -> Int {
  claim if succeeds { low <= result <= high }

  if word.to_int() is some(number) and low <= number <= high { return number }
  range = if high == Int.max_value() { "of at least {low}" } else { "from {low} to {high}" }
  fail @mistake("{what} has to be a whole number {range}, not `{word}`")
}

pub fn Line.count(self, word: Str, what: Str, low: Int) -> Int {
  @whole_number(word, what, low, Int.max_value())
}

pub fn Line.airspeed(self, word: Str) -> Airspeed {
  @whole_number(word, "a speed", 1, max_airspeed)
}

pub fn Line.lights(self, word: Str) -> Lights {
  Lights.from_name(word) else fail @mistake("lights are `on` or `off`, not `{word}`")
}

test "comments, blank lines, tabs, CR LF and a byte-order mark are skipped" {
  source = Source { name: "f", text: "\u{feff}a  b\t#c#\r\n\r\n # d\n\te\tf" }
  expect source.lines()
    == [Line { location: "f:1", words: ["a", "b"] }, Line { location: "f:4", words: ["e", "f"] }]
}
