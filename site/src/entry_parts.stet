// How an entry is shown, in whichever table it appears.
import ../../share/entry { Entry, serial_text }
import ../../share/utc

// `field` names a column, in a table whose rows each have an `entry`.
pub view EntryCell(entry: Entry, field: Str) {
  <span class={if field == "entry.worked" { "call" } else { "figure" }}>
    {cell_text(entry, field)}
  </span>
}

fn cell_text(entry: Entry, field: Str) -> Text {
  match field {
    "entry.at" => utc.clock(entry.at)
    "entry.worked" => entry.worked
    "entry.sent" => serial_text(entry.sent)
    "entry.heard" => serial_text(entry.heard)
    else => panic("a table draws its other columns itself")
  }
}

pub view UnknownStation() { <span class="badge warning">"Unknown station"</span> }
