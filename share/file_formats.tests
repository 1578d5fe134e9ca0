import ./samples { good_file, overnight_file }

pub fn contacts_in(file: [u8]) -> List<Contact> { read_file(file)?.contacts else never }

test "a file's kind goes by what's in it, after any byte-order mark" {
  mark = each("", "\u{FEFF}")
  expect read_file(concat([mark, good_file(), "SOAPBOX: <CALL:4>K2BO<EOR>"]))?.format == :cabrillo
  expect read_file(concat([mark, overnight_file]))?.format == :adif
  expect read_file(concat([mark, each("", "time,call\n08:30,K2BO")])) is none
}
