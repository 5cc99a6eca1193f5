// Every line ending that Unicode has. Which of the unusual ones begin a line depends on the editor.
table Ending | text: Str  | is_usual: Bool {
  lf         | "\n"       | true
  cr_lf      | "\r\n"     | true
  cr_cr_lf   | "\r\r\n"   | true
  cr         | "\r"       | false
  vertical   | "\u{b}"    | false
  form_feed  | "\u{c}"    | false
  next_line  | "\u{85}"   | false
  line       | "\u{2028}" | false
  paragraph  | "\u{2029}" | false
}

data Written { has_step: Bool, has_comment: Bool, ending: Ending }

test "a file is read with every line that an editor may show, or not at all" (
  written: List<Written>,
) {
  var text = "", steps = List<List<Text>>()
  for at, line in written {
    if line.has_step {
      text.add("fly p{at}")
      steps.push(["fly", "p{at}"])
    }

    if line.has_comment { text.add(" # café…") }
    text.add(line.ending.text)
  }

  lines = Source { name: "f", text }.lines() catch _ {
    expect written.any(line => not line.ending.is_usual)
    return
  }

  expect lines.map(line => line.words) == steps
}

// The words of a file's lines, or none if it has a mistake.
fn words_in(text: Str) -> List<Text>? {
  lines = Source { name: "f", text }.lines() catch _ { return none }
  lines.flat_map(line => line.words)
}

table Key | text: Str {
  letter  | "é"
  digit   | "1"
  hash    | "#"
  space   | " "
  tab     | "\t"
}

test "every word before a comment is read whole, or the line is a mistake" (keys: List<Key>) {
  var words = List<Text>(), is_in_word = false
  for key in keys {
    if key is :hash and not is_in_word { break }
    if key is :space | :tab {
      is_in_word = false
      continue
    }

    if not is_in_word { words.push("") }
    words[words.size - 1].add(key.text)
    is_in_word = true
  }

  expected: List<Text>? = if words.any(word => word.has('#')) { none } else { words }
  expect words_in(keys.map(key => key.text).join("") + "\n") == expected
}
