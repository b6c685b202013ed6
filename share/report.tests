const headings =
  "Email,Name,Amount,Payday,Deadline,Result,Date,Reason,Fund,Name on account,USI,Member number"

fn refusal(bytes: [u8]) -> Text {
  _ = read("results.csv", bytes) catch e { return e.message }
  ""
}

test "headings are found in any order or capitals, and other columns are left behind" {
  text = """
    \u{feff}TFN,member NUMBER, usi ,Name on account,Fund,Reason,Date,Result,Deadline,Payday,Amount,Name,EMAIL,TFN,bsb
    123456782,l,k,j,i,h,g,f,e,d,"$1,250.00", b ,a,123456782,o
    """
  cells: List<Text> = [
    "a", "b", "$1,250.00", "d", "e", "f", "g", "h", "i", "j", "k", "l", "", "", "o", "",
  ]
  expect read("results.csv", text.replace("\n", each("\n", "\r\n", "\r")))
    == Report { file_name: "results.csv", rows: [Row { number: 2, cells }] }
}

test "blank lines are ignored, and each line has the number that Excel shows" {
  text = "{headings},TFN\r\n\r\na,\"two\nlines\"\r\n , ,\r\n,,,,,,,,,,,,123456782\r\nb\r\n,,,,,,,,,,,,,,\r\n"
  expect read("a.csv", text).rows.map(row => (row.number, Text(row.cell(:email))))
    == [(3, "a"), (6, "b")]
}

test "a line with more cells than there are headings is marked" {
  text = "{headings}\na{",".repeat(11)}\na{",".repeat(12)}"
  expect read("a.csv", text).rows.map(row => row.has_extra_cells) == [false, true]
}

test "a file that Excel saved as a plain CSV keeps its accents and apostrophes" {
  bytes = concat(["{headings}\r\na,Zo", [0xeb], " O", [0x92], "Neil ", [0x8a, 0x9f, 0xff]])
  expect read("a.csv", bytes).rows[0].cell(:name) == "Zoë O’Neil ŠŸÿ"
}

test "a file that lacks a heading, or has one twice, is refused by that heading's name" {
  expect refusal(headings.replace("Payday", "Pay day")) == "That file is missing a heading: Payday."
  expect refusal(headings.replace("Email,Name,", ""))
    == "That file is missing some headings: Email, Name."
  expect refusal("{headings},amount") == "That file has more than one Amount heading."
}

test "a file can have 2,000 lines after its headings, not counting blank ones" {
  expect read("a.csv", "{headings}\n{"a\n,,\n".repeat(2_000)}").rows.size == 2_000
  expect refusal("{headings}\n{"a\n".repeat(2_001)}")
    == "That file has more than 2,000 lines. Split it up."
}

test "a file that isn't a CSV is refused" {
  expect refusal(each("", "\u{feff}", "\r\n,,\r\n")) == "That file is empty."
  expect refusal(concat(["PK", [3, 4, 20, 0]])).contains("save it as CSV")
  expect refusal("{headings}\na\n\"b,c\n")
    == "That file can't be read as a CSV: a quote isn't closed, on line 3."
}

test "any bytes are read or refused" (bytes: List<u8>) {
  _ = refusal(bytes)
  _ = refusal(concat(["{headings}\n", bytes]))
}
