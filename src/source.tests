import ./test_support/samples { example_aircraft, example_network }

// Every line ending that Unicode has. Which of the unusual ones begin a line depends on the editor.
table Ending | text: Str  | is_usual: Bool {
  lf         | "\n"       | true
  cr_lf      | "\r\n"     | true
  cr_cr_lf   | "\r\r\n"   | true
  cr         | "\r"       | false
  vertical   | "\u{b}"    | false
  form_feed  | "\u{c}"    | false
  next_line  | "\u{85}"   | false
  line       | "\u{2028}" | false
  paragraph  | "\u{2029}" | false
}

data Written { has_step: Bool, has_comment: Bool, ending: Ending }

test "a file is read with every line that an editor may show, or not at all" (
  written: List<Written>,
) {
  var text = "", steps = List<List<Text>>()
  for at, line in written {
    if line.has_step {
      text.add("fly p{at}")
      steps.push(["fly", "p{at}"])
    }

    if line.has_comment { text.add(" # café…") }
    text.add(line.ending.text)
  }

  lines = Source { name: "f", text }.lines() catch _ {
    expect written.any(line => not line.ending.is_usual)
    return
  }

  expect lines.map(line => line.words) == steps
}

// The words of a file's lines, or none if it has a mistake.
fn words_in(text: Str) -> List<Text>? {
  lines = Source { name: "f", text }.lines() catch _ { return none }
  lines.flat_map(line => line.words)
}

table Key | text: Str {
  letter  | "é"
  digit   | "1"
  hash    | "#"
  space   | " "
  tab     | "\t"
}

test "every word before a comment is read whole, or the line is a mistake" (keys: List<Key>) {
  var words = List<Text>(), is_in_word = false, has_comment = false
  for key in keys {
    has_comment = key is :hash and not is_in_word
    if has_comment { break }
    if key is :space | :tab {
      is_in_word = false
      continue
    }

    if not is_in_word { words.push("") }
    words[words.size - 1].add(key.text)
    is_in_word = true
  }

  text = keys.map(key => key.text).join("")
  expected: List<Text>? = if words.any(word => word.has('#')) { none } else { words }
  expect words_in(text + "\n") == expected

  may_be_cut_short = keys.last() is some(:digit) and not has_comment
  expect words_in(text) == if may_be_cut_short { none } else { expected }
}

test "wherever a file is cut short, no number is read with digits missing" {
  text = each(example_aircraft, example_network).utf8_lossy().replace("\n", each("\n", "\r\n"))
  whole = words_in(text) else panic("the examples have no mistake")
  for size in 0..text.size {
    for at, word in words_in(text.first_bytes(size)) else [] {
      if word.to_int() is not none { expect word == whole[at] }
    }
  }
}

// These are copied from the Unicode standard, and not from the library that the program asks.
fn is_control(code: Int) -> Bool { code is 0..=0x1f | 0x7f..=0x9f }

fn is_white_space(code: Int) -> Bool {
  code is 0x9..=0xd | 0x20 | 0x85 | 0xa0 | 0x1680 | 0x2000..=0x200a
    or code is 0x2028 | 0x2029 | 0x202f | 0x205f | 0x3000
}

fn is_ignorable(code: Int) -> Bool {
  code is 0xad | 0x34f | 0x61c | 0x115f | 0x1160 | 0x17b4 | 0x17b5 | 0x180b..=0x180f
    or code is 0x200b..=0x200f | 0x202a..=0x202e | 0x2060..=0x206f | 0x3164 | 0xfe00..=0xfe0f
    or code is 0xfeff | 0xffa0 | 0xfff0..=0xfff8
    or code is 0x1bca0..=0x1bca3 | 0x1d173..=0x1d17a | 0xe0000..=0xe0fff
}

test "a word may hold any character but those that hide, and a mistake gives the code" {
  set_time_limit(120s)
  for code in 0..=0x10ffff {
    char = Char.of(u32(code)) else continue
    if char is ' ' | '\t' | '\n' | '#' { continue }
    hides = is_control(code) or is_white_space(code) or is_ignorable(code)
    lines = Source { name: "f", text: "fly a{char}b" }.lines() catch e {
      expect hides and e.location == "f:1"
      expect e.message.contains("U+{code.hex(4).upper_ascii()},")
      continue
    }

    expect not hides and lines[0].words == ["fly", "a{char}b"]
  }
}

test "a character that hides is a mistake anywhere in a word, and nowhere in a comment" {
  char = each("\u{0}", "\u{7f}", "\u{9b}", "\u{a0}", "\u{200e}", "\u{feff}", "\u{e0041}")
  line =
    each("_fly é", "fly_ é", "fly _é", "fly é_", "fly _ é", "fly é _", "_", "_# c", "fly é_ # c")
  expect words_in("end\n{line.replace("_", char)}\n") is none
  expect words_in("end #{line.replace("_", char)}\n") == ["end"]
}
