// The words of one line of a network file: names, and then settings such as `travel 45`.
//
// On `parcels` lines, the short cut in quick_lines.stet has to keep these rules too.
import ./network { Count, Minutes, Refusal, max_count, max_minutes }

// Each setting is removed as it's read, so any that are left at the end don't belong on the line.
pub type Fields { settings: List<(Str, Str)>, is_unchilled: Bool }

pub fn Fields.parse(words: [Str]) -> Fields {
  var fields = Fields { settings: [], is_unchilled: false }, at = 0, keys = Set<Text>()
  fields.settings.reserve(words.size / 2)
  while at < words.size {
    key = words[at]
    if key == "unchilled" {
      fields.is_unchilled = true
      at += 1
      continue
    }

    value = words.get(at + 1) else fail Refusal { message: "`{key}` has no value after it" }

    // A search is quicker than a Set, unless the line is absurdly long.
    is_repeat = if words.size > 32 { not keys.add(key) } else { fields.find(key) is not none }
    if is_repeat { fail Refusal { message: "`{key}` is given twice" } }
    fields.settings.push((key, value))
    at += 2
  }

  fields
}

inline fn Fields.find(self, key: Str) -> Size? { @settings.find_where(setting => setting.0 == key) }

inline fn Fields.take_value(edit self, key: Str) -> Str? { @settings.swap_remove(try @find(key)).1 }

pub fn Fields.take_is_chilled(edit self) -> Bool { not replace(edit @is_unchilled, false) }

pub fn Fields.take_name(edit self, key: Str) -> Text? { parse_name(try @take_value(key)) }

pub fn Fields.take_minutes(edit self, key: Str) -> Minutes? { parse_minutes(try @take_value(key)) }

pub fn Fields.take_count(edit self, key: Str) -> Count? {
  word = try @take_value(key)
  if word.parse_digits(10) is some(number) and Count.of(number) is some(count) { return count }
  fail Refusal { message: "`{key}` needs a whole number from 1 to {max_count}, not `{word}`" }
}

pub fn Fields.refuse_leftovers(self) {
  if @is_unchilled {
    fail Refusal { message: "`unchilled` doesn't belong on this line" }
  }

  if @settings.first() is some((key, _)) {
    fail Refusal { message: "`{key}` doesn't belong on this line" }
  }
}

// Names are printed as they are, so they can't hold anything that CSV or a terminal would act on.
pub fn parse_name(word: Str) -> Text {
  for char in word.chars {
    is_allowed = char is 'a'..='z' | 'A'..='Z' | '0'..='9' | '-' | '_' | '.'
      or (Int(char) > 127 and not char.is_unsafe_to_print())
    if not is_allowed {
      fail Refusal { message: "a name has only letters, digits, `-`, `_` and `.`, unlike `{word}`" }
    }
  }

  word
}

pub fn parse_minutes(word: Str) -> Minutes {
  // On a timetable, 0530 is half past five.
  if word.starts_with("0") and word.size > 1 and not word.has(':') {
    fail Refusal {
      message: "`{word}` begins with a zero, so write it as H:MM, or as minutes without the zero",
    }
  }

  to_minutes(word) else fail Refusal {
    message: "`{word}` isn't a time such as 90 or 1:30, of at most {max_minutes} minutes",
  }
}

fn to_minutes(word: Str) -> Minutes? {
  (first, rest) = word.cut(':')
  number = try Minutes.of(try first.parse_digits(10))
  digits = rest else return number
  minutes = try digits.parse_digits(10)
  if digits.size == 2 and minutes < 60 { Minutes.of(number * 60 + Int(minutes)) } else { none }
}

test to_minutes {
  "0"           => 0
  "90"          => 90
  "1:30"        => 90
  "49:05"       => 2945
  "1000000000"  => 1_000_000_000
  "1000000001"  => none
  "16666666:41" => none
  "1:60"        => none
  "1:5"         => none
  ":30"         => none
  "-1"          => none
}
