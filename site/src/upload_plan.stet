// All that an upload's dialog shows and sends, for the move and the mode that are chosen.
import ../../share/entry { Entry }
import ../../share/previews { Mode, Preview }
import ../../share/refusals { Refusal }
import ../../share/shift { max_minutes }
import ../../share/upload { Change, OwnLog }

const bad_minutes = "The minutes have to be a whole number from 0 to {max_minutes}."

// `removed` has the entries that the change removes, oldest first.
pub type Plan = refused(Refusal) | allowed(change: Change, removed: List<Entry>)

// There's no preview while the minutes can't be read.
pub fn plan_for(preview: Preview?, log: OwnLog, mode: Mode) -> Plan {
  found = preview else return :refused(Refusal { why: bad_minutes })
  if refusals.refusal(found, log, mode) is some(refusal) { return :refused(refusal) }
  removed = if mode is :replace { found.unmatched.map(it => it.entry).reversed() } else { [] }
  :allowed(found.change(mode), removed)
}
