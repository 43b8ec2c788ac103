// Reads the years, ages and lengths of time in a mark, exact or not.
import ./facts { Span }
import ./words { Unclear, Words }

// How many years either way "about" allows. No year has more than four digits.
pub type Margin = Int where 0 <= it <= 9999

pub fn is_year(word: Str) -> Bool { year_in(word.trim_suffix("s")) is not none }

// Reads "1890", "about 1890", "between 1890 and 1895", "1890 to 1895" or "1890s".
pub fn years(edit rest: Words, about: Margin) -> Span {
  if rest.peek().strip_suffix("0s") is some(digits) and year_in("{digits}0") is some(start) {
    if start % 100 == 0 {
      fail Unclear { reason: "this could be a decade or a century, so write \"between … and …\"" }
    }

    rest.advance()
    return Span { least: start, most: start + 9 }
  }

  range(edit rest, about, (edit source) => year(edit source))
}

pub fn year(edit rest: Words) -> Int {
  found = year_in(rest.peek()) else fail rest.expected("a year of four digits")
  rest.advance()
  found
}

fn year_in(word: Str) -> Int? {
  if word.size == 4 { word.parse_digits(10) } else { none }
}

// Reads an age at the last birthday. Someone of seventy and a half is 70, and is over seventy too.
pub fn age(edit rest: Words, about: Margin) -> Span {
  if rest.accept("over") { Span { least: count(edit rest) } } else { amount(edit rest, about) }
}

// Reads a number of years, such as "30", "about thirty", "25 to 35", "over two" or "under five".
pub fn amount(edit rest: Words, about: Margin) -> Span {
  if rest.accept("over") { return Span { least: count(edit rest) + 1 } }
  if rest.accept("under") {
    limit = count(edit rest)
    if limit == 0 { fail Unclear { reason: "no number of years is under 0" } }
    return Span { least: 0, most: limit - 1 }
  }

  range(edit rest, about, (edit source) => count(edit source)).never_negative()
}

fn range<E>(edit rest: Words, about: Margin, number: fn(edit Words) -> Int fails E) -> Span {
  if rest.accept("about") or rest.accept("around") {
    return Span.exactly(number(edit rest)).widened(about)
  }

  is_between = rest.accept("between")
  least = number(edit rest)
  if is_between { rest.insist("and") } else if not rest.accept("to") { return Span.exactly(least) }
  most = number(edit rest)
  if most < least {
    fail Unclear { reason: "expected {most} to come before {least}" }
  }

  Span { least, most }
}

fn count(edit rest: Words) -> Int {
  found =
    count_in(rest.peek()) else fail rest.expected("a number of years, such as 32 or thirty-two")
  rest.advance()
  if found == 1 and rest.accept("hundred") { 100 } else { found }
}

const small_numbers: List<Text> = [
  "zero", "one", "two", "three", "four", "five", "six", "seven", "eight", "nine", "ten", "eleven",
  "twelve", "thirteen", "fourteen", "fifteen", "sixteen", "seventeen", "eighteen", "nineteen",
]

const tens_from_twenty: List<Text> = [
  "twenty", "thirty", "forty", "fifty", "sixty", "seventy", "eighty", "ninety",
]

// Four digits would be a year.
fn count_in(word: Str) -> Int? {
  if word.size <= 3 and word.parse_digits(10) is some(number) { return number }
  if word == "a" { return 1 }
  if small_numbers.find_where(name => name == word) is some(number) { return number }

  (tens_word, units_word) = word.cut('-')
  tens = 20 + 10 * (try tens_from_twenty.find_where(name => name == tens_word))
  written = units_word else return tens
  tens + 1 + (try small_numbers[1..10].find_where(name => name == written))
}
