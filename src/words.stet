// Cuts a file's bytes into lines, and a line into words. A line is read as it looks, or refused.
//
// The short cut in quick_lines.stet doesn't come this way, and has to keep these rules too.
import ./network { Refusal }

pub fn as_text(bytes: [u8]) -> Str {
  bytes.utf8() else fail Refusal { message: "the file isn't UTF-8" }
}

// Returns the line that begins at `at`, and moves that on to the next.
pub fn take_line(lines: [u8], edit at: Size) -> [u8] {
  line = lines[at..].cut('\n').0
  at += line.size + 1
  line
}

// Leaves out any comment.
pub fn words_of(line: Str) -> List<Str> {
  (content, comment) = line.cut('#')
  if comment is some(text) { refuse_hidden_line(text) }
  if not content.is_ascii() { refuse_other_spaces(content) }
  if comment is not none { refuse_cut_word(content) }
  content.words().list()
}

// An editor shows what follows a CR as a line of its own, so a comment mustn't hide it.
inline fn refuse_hidden_line(comment: Str) {
  if comment.trim_end().has('\r') {
    fail Refusal { message: "a line has to end with LF or CR LF, and not with CR alone" }
  }
}

// Only ASCII's spaces separate words, so any other would join two that look separate.
fn refuse_other_spaces(content: Str) {
  var position = 0
  for char in content.chars {
    position += 1
    if Int(char) > 127 and char.is_space() {
      fail Refusal {
        message: "character {position} is U+{Int(char).hex(4).upper_ascii()}, a space that isn't "
          + "ASCII, so type a plain space there",
      }
    }
  }
}

// A `#` that touches the word before it looks like part of that word.
inline fn refuse_cut_word(before_comment: Str) {
  if before_comment.bytes.last() is some(last) and last is not ' ' | '\t' {
    fail Refusal {
      message: "a `#` starts a comment, so it has to begin its line or follow a space or a tab",
    }
  }
}
