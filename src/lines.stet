// Splits a file into lines of words. The circuit and the layout are both written this way.

// `comment` is just as it was written, from its # on. A line that has one may have no words.
pub data Line { number: Size, words: List<Text>, comment: Text? = none }

// What's wrong with a file, and on which line if one is to blame.
pub data Mistake { line: Size?, message: Text }

pub Mistake is Shown {
  fn text(self) -> Text {
    if @line is some(number) { "line {number}: {@message}" } else { @message }
  }
}

pub fn Line.mistake(self, take message: Text) -> Mistake { Mistake { line: @number, message } }

// A comment runs from a word that begins with # to the end of the line, so a name such as CS# is
// kept whole.
fn cut_comment(line: Str) -> (Str, Str?) {
  for i, byte in line.bytes {
    if byte == '#' and (i == 0 or line[i - 1].is_space()) { return (line[..i], line[i..]) }
  }

  (line, none)
}

fn Line.has_control_char(self) -> Bool {
  @words.any(word => word.chars.any(char => char.is_unsafe_to_print()))
}

// Messages quote a line's words, so each line has to pass this before any is read.
pub fn Line.check_printable(self) {
  if @has_control_char() { fail @mistake("it has a control character") }
}

// Leaves out blank lines.
pub fn split(text: Str) -> List<Line> {
  var lines = List<Line>()

  // `lines` wouldn't end one at a lone carriage return.
  with_feeds = text.replace("\r\n", "\n").replace("\r", "\n")
  for index, whole in with_feeds.trim_prefix("\u{feff}").lines() {
    (before, comment) = cut_comment(whole)
    line = Line { number: index + 1, words: before.words().map(word => Text(word)), comment }

    // `is_blank` takes a few control characters for spaces, such as a vertical tab.
    if not whole.is_blank() or line.has_control_char() { lines.push(line) }
  }

  lines
}

test "comments are set apart, and blank lines and a byte-order mark are left out" {
  expect split("\u{feff}a\tb # c\r\n\n # d\ne") == [
    Line { number: 1, words: ["a", "b"], comment: "# c" },
    Line { number: 3, words: [], comment: "# d" },
    Line { number: 4, words: ["e"] },
  ]
}

expect split("a\nb \x1b[2J")[1].check_printable() fails Mistake { line: 2, .. }
