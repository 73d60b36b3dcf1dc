// Splits a file into lines of words. The circuit and the layout are both written this way.

pub data Line { number: Size, words: List<Text> }

// What's wrong with a file, and on which line if one is to blame.
pub data Mistake { line: Size?, message: Text }

pub Mistake is Shown {
  fn text(self) -> Text {
    if @line is some(number) { "line {number}: {@message}" } else { @message }
  }
}

pub fn Line.mistake(self, take message: Text) -> Mistake { Mistake { line: @number, message } }

// Leaves out blank lines and comments. A comment runs from a word that begins with # to the end of
// the line, so a name such as CS# is kept whole.
pub fn split(text: Str) -> List<Line> {
  var lines = List<Line>()
  for index, whole in text.trim_prefix("\u{feff}").lines() {
    var words = whole.words().map(word => Text(word))
    if words.find_where(word => word.starts_with("#")) is some(comment) { words.truncate(comment) }
    line = Line { number: index + 1, words }
    if line.words.any(word => word.chars.any(char => char.is_unsafe_to_print())) {
      fail line.mistake("it has a control character")
    }

    if not line.words.is_empty() { lines.push(line) }
  }

  lines
}

test "comments, blank lines and a byte-order mark are left out" {
  expect split("\u{feff}a\tb # c\r\n\n # d\ne")
    == [Line { number: 1, words: ["a", "b"] }, Line { number: 4, words: ["e"] }]
}

expect split("a\nb \x1b[2J") fails Mistake { line: 2, .. }
