// Every line ending that Unicode has. Which of the unusual ones begin a line depends on the editor.
table Ending | text: Str  | is_usual: Bool {
  lf         | "\n"       | true
  cr_lf      | "\r\n"     | true
  cr_cr_lf   | "\r\r\n"   | true
  cr         | "\r"       | false
  vertical   | "\u{b}"    | false
  form_feed  | "\u{c}"    | false
  next_line  | "\u{85}"   | false
  line       | "\u{2028}" | false
  paragraph  | "\u{2029}" | false
}

data Written { has_step: Bool, has_comment: Bool, ending: Ending }

test "a file is read with every line that an editor may show, or not at all" (
  written: List<Written>,
) {
  var text = "", steps = List<List<Text>>()
  for at, line in written {
    if line.has_step {
      text.add("fly p{at}")
      steps.push(["fly", "p{at}"])
    }

    if line.has_comment { text.add(" # café…") }
    text.add(line.ending.text)
  }

  lines = Source { name: "f", text }.lines() catch _ {
    expect written.any(line => not line.ending.is_usual)
    return
  }

  expect lines.map(line => line.words) == steps
}
