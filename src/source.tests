// Every line ending that Unicode has. Which of the unusual ones begin a line depends on the editor.
table Ending | text: Str  | is_usual: Bool {
  lf         | "\n"       | true
  cr_lf      | "\r\n"     | true
  cr_cr_lf   | "\r\r\n"   | true
  cr         | "\r"       | false
  vertical   | "\u{b}"    | false
  form_feed  | "\u{c}"    | false
  next_line  | "\u{85}"   | false
  line       | "\u{2028}" | false
  paragraph  | "\u{2029}" | false
}

data Written { has_step: Bool, has_comment: Bool, ending: Ending }

test "a file is read with every line that an editor may show, or not at all" (
  written: List<Written>,
) {
  var text = "", steps = List<List<Text>>()
  for at, line in written {
    if line.has_step {
      text.add("fly p{at}")
      steps.push(["fly", "p{at}"])
    }

    if line.has_comment { text.add(" # café…") }
    text.add(line.ending.text)
  }

  lines = Source { name: "f", text }.lines() catch _ {
    expect written.any(line => not line.ending.is_usual)
    return
  }

  expect lines.map(line => line.words) == steps
}

// The words of a file's lines, or none if it has a mistake.
fn words_in(text: Str) -> List<Text>? {
  lines = Source { name: "f", text }.lines() catch _ { return none }
  lines.flat_map(line => line.words)
}

table Key | text: Str {
  letter  | "é"
  digit   | "1"
  hash    | "#"
  space   | " "
  tab     | "\t"
}

test "every word before a comment is read whole, or the line is a mistake" (keys: List<Key>) {
  var words = List<Text>(), is_in_word = false, has_comment = false
  for key in keys {
    has_comment = key is :hash and not is_in_word
    if has_comment { break }
    if key is :space | :tab {
      is_in_word = false
      continue
    }

    if not is_in_word { words.push("") }
    words[words.size - 1].add(key.text)
    is_in_word = true
  }

  text = keys.map(key => key.text).join("")
  expected: List<Text>? = if words.any(word => word.has('#')) { none } else { words }
  expect words_in(text + "\n") == expected

  may_be_cut_short = keys.last() is some(:digit) and not has_comment
  expect words_in(text) == if may_be_cut_short { none } else { expected }
}

const example_aircraft: [u8] = embed "../examples/aircraft.txt"
const example_network: [u8] = embed "../examples/network.txt"

test "wherever a file is cut short, no number is read with digits missing" {
  text = each(example_aircraft, example_network).utf8_lossy().replace("\n", each("\n", "\r\n"))
  whole = words_in(text) else panic("the examples have no mistake")
  for size in 0..text.size {
    for at, word in words_in(text.first_bytes(size)) else [] {
      if word.to_int() is not none { expect word == whole[at] }
    }
  }
}
