import time
import ./utc

// A contact as a test writes it: its place, and then what was read or why nothing was.
pub fn summary(contact: Contact) -> Text {
  Contact { place, reading: found } = contact
  match found {
    :read(FileEntry { at, worked, sent, heard }, made_under) =>
      "{place}: {time.date(at)} {utc.clock(at)} {made_under else "-"} {worked} {sent} {heard}"
    :faulty(:lacks(part)) => "{place}: no {part.label}"
    :faulty(:bad_number(part)) => "{place}: bad {part.label}"
    :faulty(:bad_call) => "{place}: bad callsign"
    :faulty(_) => "{place}: unreadable"
  }
}

// The ticket's file A, which is in Latin-1 and has Windows line ends.
pub fn file_a() -> List<u8> {
  text = """
    START-OF-LOG: 3.0
    CALLSIGN: W1AW
    NAME: Ann Müller
    QSO:  7030 CW 2027-03-01 0830 W1AW 599 001 K2BO 599 004
    QSO: 14030 CW 2027-03-01 0841 W1AW 599 002 n3cy 599 017 0
    X-QSO: 7030 CW 2027-03-01 0845 W1AW 599 003 K4DI 599 001
    QSO:  7030 CW 2027-03-01 1000 W1AW 004 K9ZZ 009
    END-OF-LOG:

    """
  text.bytes.replace("ü", [0xFC]).replace("\n", "\r\n")
}

// The file of its case 2, which has one good contact and six that are left out.
pub const faulty_file = """
  START-OF-LOG: 3.0
  QSO: 7030 CW 2027-03-01 0800 W1AW 599 001 K2BO 599 004
  QSO: 7030 CW 2027-02-28 0830 W1AW 599 002 N3CY 599 005
  QSO: 7030 CW 2027-03-01 1001 W1AW 599 003 N3CY 599 006
  QSO: 7030 CW 2027-03-01 0840 W1AW/P 599 004 N3CY 599 007
  QSO: 7030 CW 2027-03-01 0841 W1AW 599 005 W1AW 599 008
  QSO: 7030 CW 2027-03-01 0842 W1AW 599 006 N3CY 599 000
  QSO: 7030 CW 2027-03-01 0843 W1AW 599 007 N3CY 599
  END-OF-LOG:
  """

// The file of its case 3, for a contest that runs past midnight.
pub const overnight_file = """
  Exported log <ADIF_VER:5>3.1.4 <EOH>
  <CALL:4>K2BO <COMMENT:9>see <EOR> <QSO_DATE:8>20270228 <TIME_ON:6>235959
  <STX:1:N>1 <SRX:3>004 <EOR>
  <call:4>N3CY <qso_date:8>20270301 <time_on:4>0005 <stx_string:3>002
  <srx_string:2>17 <station_callsign:4>W1AW <eor>
  <CALL:4>K4DI <QSO_DATE:8>20270301 <TIME_ON:4>0010 <STX:1>3 <EOR>
  """

// File B of the ticket on moving times, whose computer was 7 minutes fast.
pub const file_b = """
  START-OF-LOG: 3.0
  QSO: 7030 CW 2027-03-01 0807 W1AW 599 001 K2BO 599 004
  QSO: 7030 CW 2027-03-01 0848 W1AW 599 002 N3CY 599 017
  QSO: 7030 CW 2027-03-01 1007 W1AW 599 003 K9ZZ 599 009
  END-OF-LOG:
  """

// The file of that ticket's case 3, which is five hours behind UTC.
pub const local_time_file = """
  <CALL:4>K2BO <QSO_DATE:8>20270228 <TIME_ON:6>185959 <STX:1>1 <SRX:1>4 <EOR>
  <CALL:4>N3CY <QSO_DATE:8>20270228 <TIME_ON:4>1905 <STX:1>2 <SRX:2>17 <EOR>
  """

// Two ADIF files that were joined. The first one's last contact has no <EOR>.
pub const joined_file = """
  Log 1 <EOH>
  <CALL:4>K2BO <QSO_DATE:8>20270301 <TIME_ON:4>0830 <STX:1>1 <SRX:1>4 <EOR>
  <CALL:4>N3CY <QSO_DATE:8>20270301 <TIME_ON:4>0841 <STX:1>2 <SRX:2>17
  Log 2 <ADIF_VER:5>3.1.4 <EOH>
  <CALL:4>K4DI <QSO_DATE:8>20270301 <TIME_ON:4>0850 <STX:1>3 <SRX:1>9 <EOR>
  """
