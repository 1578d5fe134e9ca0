import ./log_file { summary }
import ./samples { joined_file, overnight_file }

fn summaries(file: [u8]) -> List<Text> { (contacts(file) else panic("it isn't ADIF")).map(summary) }

const when = "<QSO_DATE:8>20270301<TIME_ON:4>0830"
const with_bo = "{when}<CALL:4>K2BO<STX:1>1<SRX:1>4"
const as_read = "2027-03-01 08:30 - K2BO 1 4"

test "each record is a contact, and an <EOR> within a value doesn't end one" {
  expect summaries(overnight_file.replace("\n", each("\n", "\r\n"))) == [
    "1: 2027-02-28 23:59 - K2BO 1 4",
    "2: 2027-03-01 00:05 W1AW N3CY 2 17",
    "3: no number heard",
  ]
}

test "a file is ADIF only if it has a field or a header" {
  expect summaries(each("<EOH>", "<ADIF_VER:5>3.1.4")) == []
  expect contacts(each("", "K2BO,1,4", "<a href=\"http://a:80\">log</a>", "ends at <EOR>")) is none
}

test "nothing in a header is taken for part of a contact" {
  header = each(
    "",
    "<ADIF_VER:5>3.1.4<eoh>",
    "By <ann@example.com>, 1 < 2 > 0 <STATION_CALLSIGN:4>K9ZZ<EOH>",
    "Each contact ends at <EOR>.\n<EOH>",
    "<PROGRAMID:5><EOH><CALL:4>K9ZZ<EOH>",
  )

  expect summaries("{header}{with_bo}<EOR> < <APP_LoTW_EOF>") == ["1: {as_read}"]
}

test "two files that were joined keep the contacts of both" {
  expect summaries("{each("", "<EOH>")}{with_bo}<EOR> Exported <EOH>{with_bo}<EOR>")
    == ["1: {as_read}", "2: {as_read}"]
}

test "a contact with no <EOR> is unreadable, though another file's header follows it" {
  expect summaries(joined_file)
    == ["1: {as_read}", "2: unreadable", "3: 2027-03-01 08:50 - K4DI 3 9"]
  expect summaries(joined_file.replace("<SRX:2>17", "<SRX:2>17 <EOR>"))
    == ["1: {as_read}", "2: 2027-03-01 08:41 - N3CY 2 17", "3: 2027-03-01 08:50 - K4DI 3 9"]
}

test "a station's callsign alone is a header's before an <EOH>, and a contact's at the file's end" {
  own_call = "<STATION_CALLSIGN:4>W1AW"
  expect summaries("{with_bo}<EOR>{own_call}<EOH>") == ["1: {as_read}"]
  expect summaries("{with_bo}<EOR>{own_call}") == ["1: {as_read}", "2: unreadable"]
}

test "a length counts bytes, so a name in UTF-8 or Latin-1 does no harm" {
  name = each(concat(["<NAME:7>Müller"]), concat(["<NAME:6>M", [0xFC], "ller"]))
  expect summaries(concat([name, with_bo, "<EOR>"])) == ["1: {as_read}"]
}

test "any bytes in a field that isn't used change nothing" (value: List<u8>) {
  expect summaries(concat(["<NOTES:{value.size}:M>", value, with_bo, "<EOR>"])) == ["1: {as_read}"]
}

test "a string stands in for a number only if that's missing or blank" {
  for (numbers, expected) in [
    ("<STX_STRING:1>9<STX:1>1<SRX:1>4<SRX_STRING:1>9", Text(as_read)),
    ("<STX:0><STX_STRING:1>1<SRX:1> <SRX_STRING:5> 004 <STATION_CALLSIGN:0>", Text(as_read)),
    ("<STX:1>0<STX_STRING:1>1<SRX:1>4", "bad number sent"),
    ("<STX:1>1<SRX_STRING:7>599 004", "bad number heard"),
    ("<SRX:1>4", "no number sent"),
  ] {
    expect summaries("{when}<CALL:4>K2BO{numbers}<EOR>") == ["1: {expected}"]
  }
}

test "a record that can't be used is still counted, and does no harm to the next" {
  for (record, expected) in [
    ("", "no date"),
    (with_bo.replace("TIME_ON", "TIME_OFF"), "no time"),
    (with_bo.replace("<CALL:4>", "<CALL:x>"), "no callsign"),
    (with_bo.replace("20270301", "20270229"), "unreadable"),
    (with_bo.replace("8>20270301", "6>270301"), "unreadable"),
    (with_bo.replace("4>0830", "5>08300"), "unreadable"),
    (with_bo.replace("4>0830", "4>0860"), "unreadable"),
    (with_bo.replace("4>0830", "6>0830xx"), "unreadable"),
    ("{with_bo}<NOTES:99999999999999999999>", "unreadable"),
    ("{with_bo}{with_bo.replace("K2BO", "N3CY")}", "unreadable"),
  ] {
    expect summaries("{record}<EOR>{with_bo}<EOR>") == ["1: {expected}", "2: {as_read}"]
  }
}

test "a contact that's cut off anywhere after its first tag is counted as unreadable" {
  record = "{with_bo}<EOR>"
  for size in "<QSO_DATE:8>".size..record.size {
    expect summaries(record + record[..size]) == ["1: {as_read}", "2: unreadable"]
  }
}

type Header = bare | with_fields | with_own_call
type Whole = good | no_call | no_number
type Ending = ended | no_end | only_a_date | cut_in_a_tag | too_long_a_value
type Part { header: Header, records: List<Whole>, ending: Ending }

table header_text(header: Header) -> Str {
  :bare          => "Log <EOH>"
  :with_fields   => "Log <ADIF_VER:5>3.1.4 <PROGRAMID:5><EOH> <eoh>"
  :with_own_call => "Log <STATION_CALLSIGN:4>K9ZZ <EOH>"
}

table record_text(record: Whole) -> Text {
  :good      => "{with_bo}<EOR>"
  :no_call   => "{when}<STX:1>1<SRX:1>4<EOR>"
  :no_number => "{when}<CALL:4>N3CY<EOR>"
}

table ending_text(ending: Ending) -> Text {
  :ended            => ""
  :no_end           => with_bo
  :only_a_date      => "<QSO_DATE:8>20270301"
  :cut_in_a_tag     => "{when}<CAL"
  :too_long_a_value => "{when}<CALL:99999999>K2BO"
}

test "joined files have just the contacts that each has alone, in order" (
  parts: List<Part>,
  first_has_header: Bool,
) {
  var joined = "", alone = List<Reading>()
  for i, part in parts {
    header = if i > 0 or first_has_header { header_text(part.header) } else { "" }
    file = "{header}\n{part.records.map(record_text).join("\n")}{ending_text(part.ending)}\n"
    found = contacts(file) else []
    expect found.size == part.records.size + if part.ending is :ended { 0 } else { 1 }
    alone += found.map(it => it.reading)
    joined += file
  }

  expect (contacts(joined) else [])
    == List.filled_by(alone.size, i => Contact { place: i + 1, reading: alone[i] })
}

type Piece = open | close | colon | digit | field | end_of_header | end_of_record

test "any jumble of tags is read, and its contacts are numbered from 1" (pieces: List<Piece>) {
  texts: [Str] = ["<", ">", ":", "7", "<CALL:4>", "<EOH>", "<EOR>"]
  found = contacts(pieces.map(it => texts[Int(it)]).join("")) else []
  expect found.map(it => it.place) == List.filled_by(found.size, i => i + 1)
}
