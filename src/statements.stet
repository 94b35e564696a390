// Splits a wiring list into statements, one to a line, such as `fuse F1 "Horn fuse" 15A`.
import scan

// A mistake in the list. Its line is none if it's about the list as a whole.
pub data Mistake { line: Int?, message: Text }

// `name` is the part in quotes, and `words` is everything else after the keyword.
pub data Statement { line: Int, keyword: Text, name: Text?, words: List<Text> }

pub fn Statement.mistake(self, message: Str) -> Mistake { Mistake { line: @line, message } }

const word_ends = ascii_set(" \t\r\n\"#")

pub fn split(text: Str) -> List<Statement> {
  var statements = List<Statement>()
  for index, line in text.trim_prefix("\u{feff}").lines() {
    if read_line(line, index + 1) is some(statement) { statements.push(statement) }
  }

  statements
}

// Returns none for a blank line or a comment.
fn read_line(text: Str, line: Int) -> Statement? {
  var input = scan.new(text), words = List<Text>(), name: Text? = none
  while input.skip_to_token() is some(next) and next != '#' {
    if not input.eat("\"") {
      words.push(input.eat_until_one_of(word_ends))
      continue
    }

    if words.is_empty() or name is not none {
      fail Mistake { line, message: "only a name goes in quotes, once, after the keyword" }
    }

    name = input.eat_until('"').trim()
    if not input.eat("\"") {
      fail Mistake { line, message: "the closing quote is missing" }
    }
  }

  keyword = try words.first()
  Statement { line, keyword: keyword.lower_ascii(), name, words: words[1..] }
}

test "comments and blank lines are skipped, and a name may hold anything but a quote" {
  expect split("# fuses\r\n\r\n Fuse\tF1 \"No. #1\" 15A# a \"comment\r\n")
    == [Statement { line: 3, keyword: "fuse", name: "No. #1", words: ["F1", "15A"] }]
}

expect split("\nload H1 \"Horn") fails Mistake { line: 2, message: "the closing quote is missing" }
expect split("load H1 \"a\" \"b\"") fails Mistake { line: 1, .. }
expect split("\"a\"") fails Mistake { line: 1, .. }
