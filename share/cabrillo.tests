import ./log_file { summary }
import ./samples { good_file }

fn summaries(file: [u8]) -> List<Text> {
  (contacts(file) else panic("it isn't Cabrillo")).map(summary)
}

fn read_line(line: Str) -> Text { summaries("START-OF-LOG: 3.0\n{line}").join("\n") }

test "each QSO line is a contact, and other lines are ignored" {
  expect summaries(good_file()) == [
    "4: 2027-03-01 08:30 W1AW K2BO 1 4",
    "5: 2027-03-01 08:41 W1AW N3CY 2 17",
    "7: 2027-03-01 10:00 W1AW K9ZZ 4 9",
  ]
}

test "a file is Cabrillo only if it begins with START-OF-LOG" {
  expect summaries(each("START-OF-LOG: 3.0", "start-of-log:2.0\r\n", "\r\nSTART-OF-LOG:")) == []
  expect contacts(each("", "START-OF-LOG", "QSO: 0 XX\nSTART-OF-LOG: 3.0")) is none
}

test "reports and a transmitter are optional, in any case and with any spaces or tabs" {
  exchange = each("7 k2bo 1", "599 007 K2BO 599 1", "5nn 7 K2BO 5NN 01", "-10 7 K2BO +03 1")
  line = "qso: 7030 cw 2027-03-01 0830 w1aw {exchange}{each("", " 0", " 1")}{each("", " \r\n")}"
  expect read_line(line.replace(" ", each(" ", "\t", "  \t ")))
    == "2: 2027-03-01 08:30 W1AW K2BO 7 1"
}

test "a time is read as it's written, even if no log could hold it" {
  expect read_line("QSO: 7030 CW 1969-12-31 0830 W1AW 001 K2BO 004")
    == "2: 1969-12-31 08:30 W1AW K2BO 1 4"
}

test "a line that doesn't fit is still a contact, with the reason that it can't be used" {
  for (fields, expected) in [
    ("", "unreadable"),
    ("2027-03-01 0830 W1AW", "unreadable"),
    ("2027-03-01 0830 W1AW 001 K2BO", "unreadable"),
    ("2027-03-01 0830 W1AW 599 007 N3CY 599", "unreadable"),
    ("2027-03-01 0830 W1AW 007 N3CY 599 001", "unreadable"),
    ("2027-03-01 0830 W1AW 599 007 N3CY 017 1", "unreadable"),
    ("2027-03-01 0830 W1AW 599 007 N3CY 599 017 2", "unreadable"),
    ("2027-03-01 0830 W1AW 599 007 N3CY 599 017 0 0", "unreadable"),
    ("2027-02-29 0830 W1AW 001 K2BO 004", "unreadable"),
    ("2027-03-01 2400 W1AW 001 K2BO 004", "unreadable"),
    ("2027-03-01 0830 W1AW 001 KØBO 004", "bad callsign"),
    ("2027-03-01 0830 W1AW 10000 K2BO 004", "bad number sent"),
    ("2027-03-01 0830 W1AW 001 K2BO 000", "bad number heard"),
    ("2027-03-01 0830 W1AW 001 K2BO 99999999999999999999", "bad number heard"),
  ] {
    expect (fields, read_line("QSO: 7030 CW {fields}")) == (fields, "2: {expected}")
  }
}

test "whatever follows QSO: on a line, it's one contact" (rest: List<u8>) {
  line = rest.filter(c => c != '\n')
  expect contacts(concat(["START-OF-LOG:\nQSO:", line]))?.map(it => it.place) == [2]
}
