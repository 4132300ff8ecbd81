// Reads the number in a Phone field, such as "(503) 555-0141 x12", and compares numbers.

// `main` has only digits and a leading plus. `dialed` is the same, but without the "(0)" of
// "+44 (0)20 7946 0958", which is only for callers in that country.
pub data Number { main: Text, dialed: Text, extension: Text? }

// ## Reading a number

// Returns none unless it's just one full number.
pub fn parse(phone: Str) -> Number? {
  (main, extension) = parts_of(phone)
  if extension is some(digits) and not are_digits(digits, 1, 6) { return none }
  if is_north_american(main) { return Number { main, dialed: main, extension } }
  if not is_from_elsewhere(main) { return none }
  Number { main, dialed: parts_of(without_national_zero(phone)).0, extension }
}

// What comes before "x" or "ext", and what comes after, without their punctuation.
fn parts_of(phone: Str) -> (Text, Text?) {
  bare = without(phone, c => is_gap(c) or c is '(' | ')')
  marked = bare.lower_ascii().replace("ext", "x")
  (main, extension) = marked.cut('x')
  (Text(main), extension.map(digits => Text(digits)))
}

fn without_national_zero(phone: Str) -> Text { without(phone, is_gap).replace("(0)", "") }

fn without(phone: Str, is_dropped: fn(Char) -> Bool) -> Text {
  var rest = ""
  for c in phone.chars {
    if not is_dropped(c) { rest.push_char(c) }
  }

  rest
}

// A number that's pasted may have the spaces and hyphens that typesetters use.
fn is_gap(c: Char) -> Bool {
  c is ' ' | '-' | '.' | '\u{a0}' | '\u{202f}' | '\u{2010}' | '\u{2011}'
}

fn is_north_american(main: Str) -> Bool {
  digits = main.strip_prefix("+1") else main.strip_prefix("1") else main
  are_digits(digits, 10, 10) and digits[0] >= '2'
}

fn is_from_elsewhere(main: Str) -> Bool {
  main.strip_prefix("+") is some(digits) and are_digits(digits, 8, 15) and digits[0] >= '2'
}

fn are_digits(text: Str, fewest: Int, most: Int) -> Bool {
  fewest <= text.size <= most and text.bytes.all(byte => byte.is_digit())
}

// ## Comparing numbers
// People write that "(0)" in three ways: as it is, as a bare 0, or not at all. `main` matches the
// second way and `dialed` the third, so each comparison tries both. "+33 (0)1 23 45 67 89" is then
// the same as "+33 01 23 45 67 89", and also as "+33 1 23 45 67 89".

// Whether a household with this saved Phone already has the number. The server asks nothing else.
pub fn Number.matches(self, saved_phone: Str) -> Bool {
  if parse(saved_phone) is some(other) { @is_same_as(other) } else { @is_in_free_text(saved_phone) }
}

// The last ten digits leave out a country code that only one of the two has. Two extensions of one
// switchboard reach different people.
fn Number.is_same_as(self, other: Number) -> Bool {
  (last_ten_digits(@main) == last_ten_digits(other.main) or @dialed == other.dialed)
    and (@extension is none or other.extension is none or @extension == other.extension)
}

// An earlier release saved free text, where there's no telling which of the digits are the number.
fn Number.is_in_free_text(self, text: Str) -> Bool {
  readings = [digits_of(text), digits_of(without_national_zero(text))]
  readings.any(it => it.contains(last_ten_digits(@main)) or it.contains(last_ten_digits(@dialed)))
}

fn last_ten_digits(number: Str) -> List<u8> {
  digits = digits_of(number)
  digits[max(0, digits.size - 10)..]
}

fn digits_of(text: Str) -> List<u8> { text.bytes.filter(byte => byte.is_digit()) }
