test name_key {
  " ANN \t o'lee\n"              => "ann o'lee"
  "Ann O’Lee"                    => "ann o'lee"
  "Ann O´Lee"                    => "ann o'lee"
  "\u{feff}Ann O'L\u{ad}ee\u{0}" => "ann o'lee"
  "Ann\u{a0}\u{200b} O'Lee"      => "ann o'lee"
  "Ａnn Lee–Wong"                => "ann lee-wong"
  "Ann “Nan” Grifﬁn"             => "ann \"nan\" griffin"
  "Zoe\u{200d}\u{308}"           => "zoë"
  "\u{200b}"                     => ""
  "Lee,Ann M．"                  => "lee ann m"
}

test compact {
  " ab-1.23\u{200b}" => "AB123"
  "ＡＢ１２３"       => "AB123"
  "007"              => "007"
  " - "              => ""
}

test "names that a fund could tell apart stay apart" {
  names = [
    "Zoe O'Lee", "Zoë O'Lee", "Zoe OLee", "Zoe O Lee", "Zoe O-Lee", "ZoeO'Lee", "李安", "李娜",
  ]
  expect Set.of(names.map(name => name_key(name))).size == names.size
}

// Otherwise one step of `name_key` could make a character that an earlier step should have had.
test "a key is its own key, whatever character the name has" {
  for code in 0..0x1_0000 {
    c = Char.of(u32(code)) else continue
    key = name_key("a{c}b")
    expect name_key(key) == key
  }
}

type Slip =
  | capitals
  | curly_apostrophe
  | long_dash
  | more_spaces
  | hard_spaces
  | full_stops
  | commas
  | invisible(u8)

type Slips = List<Slip> where it.size <= 6

test "no mix of slips makes a name new" (slips: Slips) {
  var typed = "Zoë O'Lee-Wong"
  for slip in slips {
    typed = match slip {
      :capitals => unicode.upper(typed)
      :curly_apostrophe => typed.replace("'", "’")
      :long_dash => typed.replace("-", "—")
      :more_spaces => " {typed.replace(" ", "  ")} "
      :hard_spaces => typed.replace(" ", "\u{a0}")
      :full_stops => "{typed.replace(" ", ".")}."
      :commas => typed.replace(" ", ", ")
      :invisible(at) => {
        start = typed.first_bytes(at)
        "{start}\u{2060}{typed[start.size..]}"
      }
    }
  }

  expect name_key(typed) == "zoë o'lee-wong"
}

expect is_no_name(" .,") and not is_unseen(".") and is_unseen("\u{a0}\u{200b}")
