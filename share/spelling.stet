// Which ways of typing a name or a number come to the same thing.
import unicode

// Keeps just the letters and digits, in capitals. A full-width digit counts as the plain one.
pub fn compact(text: Str) -> Text {
  claim result == letters_and_digits(unicode.nfkd(text))

  var kept = ""
  for c in unicode.nfkd(text).upper_ascii().bytes {
    if c is 'A'..='Z' | '0'..='9' { kept.push(c) }
  }

  kept
}

pub spec fn letters_and_digits(text: [u8]) -> [u8] {
  text.upper_ascii().filter(c => 'A' <= c <= 'Z' or '0' <= c <= '9')
}

// Names have the same key unless they differ in a letter, an accent or a mark that can be seen.
// Full stops and commas count as spaces.
pub fn name_key(name: Str) -> Text {
  var text = plain(name)

  // NFKC spoils one lookalike, ´, and makes others, so they're replaced before it and after.
  if not text.bytes.is_ascii() { text = plain(unicode.nfkc(text)) }
  unicode.name_key(text).words().list().join(" ")
}

pub fn is_no_name(name: Str) -> Bool { name_key(name).is_empty() }

pub fn is_unseen(text: Str) -> Bool {
  for c in text.chars {
    if not is_invisible(c) and not c.is_space() { return false }
  }

  true
}

fn plain(name: Str) -> Text {
  claim result == plain_bytes(name)

  var kept = ""
  for c in name.chars {
    invariant kept.bytes + plain_bytes(_rest) == plain_bytes(name)

    if not is_invisible(c) { kept.push_char(plain_form(c)) }
  }

  kept
}

fn is_invisible(c: Char) -> Bool {
  unicode.is_default_ignorable(c) or (unicode.category(c) is :control and not c.is_space())
}

// Phones and word processors swap most of these in without being asked.
fn plain_form(c: Char) -> Char {
  match c {
    '‘' | '’' | '‛' | '′' | 'ʹ' | 'ʻ' | 'ʼ' | '`' | '´' | 'ꞌ' | 'Ꞌ' => '\''
    '\u{2010}'..='\u{2015}' | '−' => '-'
    '“' | '”' => '"'
    '.' | ',' | '。' | '、' => ' '
    else => if c.is_space() { ' ' } else { c }
  }
}

// ## What's proved of names

// A character that Unicode says is invisible makes no difference, wherever it is.
pub proof fn invisible_is_ignored(name: Str, retyped: Str, before: Str, c: Char, after: Str) {
  require name == "{before}{after}" and retyped == "{before}{c}{after}"
  require unicode.is_default_ignorable(c)

  claim name_key(retyped) == name_key(name)

  plain_around(before, c, after)
  prove plain_bytes(retyped) == plain_bytes(name)
}

// Nor does the shape of an apostrophe, the length of a dash, or a full stop or comma for a space.
pub proof fn lookalike_is_ignored(
  name: Str,
  retyped: Str,
  before: Str,
  mark: Char,
  lookalike: Char,
  after: Str,
) {
  require name == "{before}{mark}{after}" and retyped == "{before}{lookalike}{after}"
  require (mark, lookalike) is ('\'', '‘' | '’' | 'ʼ' | '`' | '´')
    | ('-', '‐' | '‑' | '–' | '—')
    | (' ', '.' | ',')

  claim name_key(retyped) == name_key(name)

  plain_around(before, mark, after)
  plain_around(before, lookalike, after)
  prove plain_code(Int(lookalike)) == plain_code(Int(mark))
  prove plain_bytes(retyped) == plain_bytes(name)
}

proof fn plain_around(before: Str, c: Char, after: Str) {
  claim plain_bytes("{before}{c}{after}")
    == plain_bytes(before) + plain_code(Int(c)) + plain_bytes(after)

  utf8_push(before, Int(c))
}

spec fn plain_bytes(name: [u8]) -> [u8] { utf8_chars(name).flat_map(code => plain_code(code)) }

spec fn plain_code(code: Int) -> [u8] {
  number = u32.of(code) else return []
  c = Char.of(number) else return []
  if is_invisible(c) { [] } else { utf8_of(Int(plain_form(c))) }
}
