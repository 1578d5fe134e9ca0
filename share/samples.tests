// The contests, entries and files that tests share. Every file is from Ann's station, W1AW.
import time
import ./callsign { Callsign }
import ./contest { Details, Minute }
import ./entry { Entry, Serial }

// ## Contests

// A time on the day that every scene starts, which it does just after 09:00 UTC.
pub fn today_at(clock: Str) -> Minute {
  moment = time.parse("2027-03-01T{clock}:00Z") else panic("not a time")
  Minute.of(moment) else panic("not a whole minute")
}

// This has just ended when a scene starts.
pub const sprint = Details {
  title: "Monday Sprint",
  starts: today_at("07:00"),
  ends: today_at("08:30"),
}

// This is on the air when a scene starts.
pub const morning = Details {
  title: "Morning Sprint",
  starts: today_at("08:00"),
  ends: today_at("10:00"),
}

// This ran past midnight, the night before a scene starts.
pub const last_night = Details {
  ..morning,
  starts: Minute.of(today_at("00:00") - 30m) else never,
  ends: today_at("01:30"),
}

// ## Entries

// Reads an entry as its time, its callsign and the numbers sent and heard, such as "08:30 K2BO 1
// 4".
pub fn entry_of(text: Str) -> Entry {
  [clock, call, sent, heard] = text.words().list() else panic("not an entry")
  Entry {
    at: today_at(clock),
    worked: Callsign.of(Text(call)) else never,
    sent: Serial.of(sent.to_int() else never) else never,
    heard: Serial.of(heard.to_int() else never) else never,
  }
}

pub const with_bo = entry_of("08:30 K2BO 1 4")
pub const with_cy = entry_of("08:41 N3CY 2 17")
pub const with_stranger = entry_of("10:00 K9ZZ 4 9")

// Twenty entries with each of as many callsigns as it takes.
pub fn many_entries(count: Int) -> List<Entry> {
  List.filled_by(count, i => entry_of("09:{(i % 60).zero_pad(2)} K{i / 20}AA {i + 1} {i % 7 + 1}"))
}

// ## Files

// Each line is what follows the date, such as "0830 W1AW 1 K2BO 4".
pub fn cabrillo_of(lines: [Text]) -> Text {
  "START-OF-LOG: 3.0\n" + lines.map(line => "QSO: 7030 CW 2027-03-01 {line}\n").join("")
}

// Three good contacts in `morning`, in Latin-1 and with Windows line ends.
pub fn good_file() -> List<u8> {
  text = """
    START-OF-LOG: 3.0
    CALLSIGN: W1AW
    NAME: Ann Müller
    QSO:  7030 CW 2027-03-01 0830 W1AW 599 001 K2BO 599 004
    QSO: 14030 CW 2027-03-01 0841 W1AW 599 002 n3cy 599 017 0
    X-QSO: 7030 CW 2027-03-01 0845 W1AW 599 003 K4DI 599 001
    QSO:  7030 CW 2027-03-01 1000 W1AW 004 K9ZZ 009
    END-OF-LOG:

    """
  text.bytes.replace("ü", [0xFC]).replace("\n", "\r\n")
}

// The log that it gives, newest first.
pub const good_log: List<Text> = ["10:00 K9ZZ 4 9", "08:41 N3CY 2 17", "08:30 K2BO 1 4"]

// One good contact, and six that are each left out for another reason.
pub const faulty_file = """
  START-OF-LOG: 3.0
  QSO: 7030 CW 2027-03-01 0800 W1AW 599 001 K2BO 599 004
  QSO: 7030 CW 2027-02-28 0830 W1AW 599 002 N3CY 599 005
  QSO: 7030 CW 2027-03-01 1001 W1AW 599 003 N3CY 599 006
  QSO: 7030 CW 2027-03-01 0840 W1AW/P 599 004 N3CY 599 007
  QSO: 7030 CW 2027-03-01 0841 W1AW 599 005 W1AW 599 008
  QSO: 7030 CW 2027-03-01 0842 W1AW 599 006 N3CY 599 000
  QSO: 7030 CW 2027-03-01 0843 W1AW 599 007 N3CY 599
  END-OF-LOG:
  """

// An ADIF file for `last_night`. Its last contact has no number heard.
pub const overnight_file = """
  Exported log <ADIF_VER:5>3.1.4 <EOH>
  <CALL:4>K2BO <COMMENT:9>see <EOR> <QSO_DATE:8>20270228 <TIME_ON:6>235959
  <STX:1:N>1 <SRX:3>004 <EOR>
  <call:4>N3CY <qso_date:8>20270301 <time_on:4>0005 <stx_string:3>002
  <srx_string:2>17 <station_callsign:4>W1AW <eor>
  <CALL:4>K4DI <QSO_DATE:8>20270301 <TIME_ON:4>0010 <STX:1>3 <EOR>
  """

// Three contacts in `morning`, from a computer whose clock was 7 minutes fast.
pub const fast_clock_file = """
  START-OF-LOG: 3.0
  QSO: 7030 CW 2027-03-01 0807 W1AW 599 001 K2BO 599 004
  QSO: 7030 CW 2027-03-01 0848 W1AW 599 002 N3CY 599 017
  QSO: 7030 CW 2027-03-01 1007 W1AW 599 003 K9ZZ 599 009
  END-OF-LOG:
  """

// The log that it gives once it's moved 7 minutes earlier.
pub const moved_log: List<Text> = ["10:00 K9ZZ 3 9", "08:41 N3CY 2 17", "08:00 K2BO 1 4"]

// An ADIF file for `last_night`, from a computer that was five hours behind UTC.
pub const local_time_file = """
  <CALL:4>K2BO <QSO_DATE:8>20270228 <TIME_ON:6>185959 <STX:1>1 <SRX:1>4 <EOR>
  <CALL:4>N3CY <QSO_DATE:8>20270228 <TIME_ON:4>1905 <STX:1>2 <SRX:2>17 <EOR>
  """

// Two ADIF files that were joined. The first one's last contact has no <EOR>.
pub const joined_file = """
  Log 1 <EOH>
  <CALL:4>K2BO <QSO_DATE:8>20270301 <TIME_ON:4>0830 <STX:1>1 <SRX:1>4 <EOR>
  <CALL:4>N3CY <QSO_DATE:8>20270301 <TIME_ON:4>0841 <STX:1>2 <SRX:2>17
  Log 2 <ADIF_VER:5>3.1.4 <EOH>
  <CALL:4>K4DI <QSO_DATE:8>20270301 <TIME_ON:4>0850 <STX:1>3 <SRX:1>9 <EOR>
  """
