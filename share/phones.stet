// Finds the phone numbers in what staff have typed, as in "cell 503-555-0141 x12, after 5pm".
import unicode

// A number is this long even without its area code. Fewer digits are usually part of a remark.
const local_digits = 7

// `main` has only digits, spaces, parentheses and a leading plus.
pub data Number { main: Text, extension: List<u8> = [] }

// They're in the order that they were typed.
pub fn numbers_in(phone: Str) -> List<Number> {
  runs = runs_in(phone)
  enough = min(local_digits, runs.map(run => digit_count(run.text)).max() else 0)
  var numbers = List<Number>()
  for index, run in runs {
    if digit_count(run.text) < enough { continue }
    var number = Number { main: run.text }
    if runs.get(index + 1) is some(next) and next.is_extension() {
      number.extension = digits_of(next.text)
    }

    numbers.push(number)
  }

  numbers
}

// Two extensions of one switchboard reach different people.
pub fn Number.is_same_as(self, other: Number) -> Bool {
  @last_ten_digits() == other.last_ten_digits()
    and (@extension.is_empty() or other.extension.is_empty() or @extension == other.extension)
}

fn Number.last_ten_digits(self) -> List<u8> {
  digits = digits_of(@main)
  digits[max(0, digits.size - 10)..]
}

fn digits_of(text: Str) -> List<u8> { text.bytes.filter(byte => byte.is_digit()) }
fn digit_count(text: Str) -> Int { text.bytes.count(byte => byte.is_digit()) }

// Some digits that belong together, and the letters between them and the run before.
data Run { label: Text = "", text: Text = "" }

fn Run.is_extension(self) -> Bool { @label is "x" | "ext" | "extension" | "#" }

fn runs_in(phone: Str) -> List<Run> {
  var runs = List<Run>(), run = Run {}
  for c in phone.lower_ascii().chars {
    if run.ends_at(c) {
      if digit_count(run.text) > 0 {
        runs.push(Run { label: run.label, text: without_hour(run.text, c) })
        run.label.clear()
      }

      run.text.clear()
    }

    if c is '0'..='9' | '+' | '(' | ')' | ' ' { run.text.push_char(c) }
    if not runs.is_empty() and (unicode.is_letter(c) or c == '#') { run.label.push_char(c) }
  }

  if digit_count(run.text) > 0 { runs.push(run) }
  runs
}

fn Run.ends_at(self, next: Char) -> Bool {
  match next {
    '+' | ',' | ';' | ':' | '#' | '&' | '|' => true
    ' ' if @is_extension() => digit_count(@text) > 0
    ' ' => digit_count(@text.cut_last(' ').1 else @text) >= 10  // That word is a whole number.
    '(' => digit_count(@text) >= local_digits
    '/' => not (3 <= digit_count(@text) < local_digits)  // One may follow an area code.
    else => unicode.is_letter(next)
  }
}

// In "555-0141 9am" or "555-0141 9:30", the 9 isn't part of the number. An x or an e begins an
// extension, which may follow the number's own last digits.
fn without_hour(text: Str, next: Char) -> Str {
  (before, some(last_word)) = text.cut_last(' ') else return text
  is_hour = (next == ':' or (unicode.is_letter(next) and next is not 'x' | 'e'))
    and digit_count(last_word) <= 3
    and digit_count(before) >= local_digits
  if is_hour { before } else { text }
}
