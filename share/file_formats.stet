// Tells which kind of file an upload is, and writes a download.
import ./adif
import ./cabrillo
import ./log_file { Contact }
import ./upload { OwnLog }

pub type Format = cabrillo | adif
pub data LogFile { format: Format, contacts: List<Contact> }

// Returns none if the file is of neither kind.
pub fn read_file(bytes: [u8]) -> LogFile? {
  file = bytes.strip_prefix("\u{FEFF}") else bytes
  if cabrillo.contacts(file) is some(contacts) { return LogFile { format: :cabrillo, contacts } }
  LogFile { format: :adif, contacts: try adif.contacts(file) }
}

// The oldest entry comes first.
pub fn download(log: OwnLog) -> Text {
  cabrillo.write(log.call, log.entries.map(it => it.entry).reversed())
}
