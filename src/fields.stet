// Reads the words of one line of a section file, and checks the range of each number.
import ./design { Thickness }
import ./geometry { Coordinate, Point, nanometers_per_mm }

pub data Mistake { line_number: Int, message: Text }

// The words of a line that are still to be read.
pub type Fields {
  pub readonly line_number: Int,
  words: Deque<Text>,
  seen_options: Set<Text>,
  // Whether a # comes straight after the last word.
  runs_into_comment: Bool,
}

// These bounds are far beyond any real load or material, and keep every result finite.
const max_amount = 1e12
const min_positive = 1e-6

// An editor may show any of these as the end of a line, and so what follows as no part of a
// comment.
const other_line_breaks: [Char; 6] = ['\r', '\u{b}', '\u{c}', '\u{85}', '\u{2028}', '\u{2029}']

// Unicode calls these spaces, but not white space, since they have no width.
const zero_width_spaces: [Char; 3] = ['\u{180e}', '\u{200b}', '\u{feff}']

// A comment runs from # to the end of the line.
pub fn Fields.new(line_number: Int, line: Str) -> Fields {
  if line.trim().chars.any(char => other_line_breaks.has(char)) {
    fail Mistake { line_number, message: "there's a line break other than LF or CR LF" }
  }

  (content, comment) = line.cut('#')
  var words = Deque<Text>()
  for word in content.words() {
    // Several words that are joined by such spaces would pass for one name.
    if word.chars.first_where(char => char.is_space() or zero_width_spaces.has(char))
        is some(space) {
      code = Int(space).hex(4).upper_ascii()
      fail Mistake {
        line_number,
        message: "there's a no-break or other special space (U+{code}), so use a plain one",
      }
    }

    words.push_back(word)
  }

  runs_into_comment = comment is not none and content.trim_end() == content
  Fields { line_number, words, seen_options: Set(), runs_into_comment }
}

pub fn Fields.mistake(self, take message: Text) -> Mistake {
  Mistake { line_number: @line_number, message }
}

pub fn Fields.is_empty(self) -> Bool { @words.is_empty() }

// Here and below, `what` says what's expected, for the message if it isn't there.
pub fn Fields.word(edit self, what: Str) -> Text {
  word = @words.pop_front() else fail @mistake("expected {what}, but the line ends")
  if word.chars.any(char => char.is_unsafe_to_print()) {
    fail @mistake("expected {what}, but found a control character")
  }

  word
}

// A line may end at a group's name. So if a # were meant as part of it, nothing else would notice
// that the rest of the line is gone.
pub fn Fields.group_name(edit self) -> Text {
  name = @word("the group's name")
  if @is_empty() and @runs_into_comment {
    fail @mistake("a group's name can't have a #, so put a space before a comment")
  }

  name
}

// The next option's name, or none at the end of the line. An option can only be given once.
pub fn Fields.option(edit self) -> Text? {
  if @is_empty() { return none }
  name = @word("an option")
  if @seen_options.has(name) { fail @mistake("'{name}' is given twice") }
  @seen_options.add(name)
  name
}

pub fn Fields.unexpected(self, word: Str, what: Str) -> Mistake {
  @mistake("expected {what}, but found '{word}'")
}

pub fn Fields.end(edit self) {
  if @is_empty() { return }
  word = @word("the end of the line")
  fail @unexpected(word, "the end of the line")
}

fn Fields.number(edit self, what: Str, low: F64, high: F64) -> F64 {
  word = @word(what)
  number = word.to_float() else fail @unexpected(word, what)
  if not (low <= number <= high) {
    fail @unexpected(word, "{what}, from {low.without_exponent()} to {high.without_exponent()}")
  }

  number
}

pub fn Fields.amount(edit self, what: Str) -> F64 { @number(what, -max_amount, max_amount) }
pub fn Fields.positive(edit self, what: Str) -> F64 { @number(what, min_positive, max_amount) }
pub fn Fields.safety_factor(edit self) -> F64 { @number("a safety factor", 1.0, 100.0) }

// Reads a length in mm, whose bounds are in nanometers, and rounds it to the nearest nanometer.
fn Fields.length(edit self, what: Str, low: Int, high: Int) -> Int {
  require low <= high
  claim if succeeds { low <= result <= high }

  mm = @number("{what} in mm", geometry.to_mm(low), geometry.to_mm(high))
  (mm * F64(nanometers_per_mm)).round().to_int(low, high) else panic("the range was checked in mm")
}

fn Fields.coordinate(edit self, what: Str) -> Coordinate {
  @length(what, -geometry.max_length, geometry.max_length)
}

pub fn Fields.point(edit self) -> Point {
  x = @coordinate("x")
  Point { x, y: @coordinate("y") }
}

pub fn Fields.thickness(edit self, what: Str) -> Thickness {
  @length(what, design.min_thickness, geometry.max_length)
}
