// Finds the rows of one log, for access.stet to open. Proofs know a log as `saved`.
import server/private_rows { Private }
import server/store
import ../share/entry { Entry }
import ./state { EntryKey }

pub type Entries = store.Table<EntryKey, Private<Entry>>
pub type Row = (EntryKey, Private<Entry>)

// An operator's rows in a contest, in the order of their numbers.
pub spec fn saved(entries: Entries, contest_id: Int, operator_id: Str) -> [Row] {
  opaque

  claim is_whole_log(result, entries, contest_id, operator_id)

  entries.entries().filter(row => row.0.0 == contest_id and row.0.1 == operator_id)
}

pub fn find(entries: Entries, contest_id: Int, operator_id: Str) -> List<Row> {
  claim identical(result, saved(entries, contest_id, operator_id))

  rows = entries.all().under((contest_id, operator_id)).to_list()
  proof whole_logs_agree(
    rows,
    saved(entries, contest_id, operator_id),
    entries,
    contest_id,
    operator_id,
  )
  rows
}

// No other row in the table makes any difference to a log.
pub proof fn ignores_other_rows(a: Entries, b: Entries, contest_id: Int, operator_id: Str) {
  require every key: EntryKey {
    if key.0 == contest_id and key.1 == operator_id { identical(a.row(key), b.row(key)) }
  }

  claim identical(saved(a, contest_id, operator_id), saved(b, contest_id, operator_id))
}

pub spec fn is_whole_log(rows: [Row], entries: Entries, contest_id: Int, operator_id: Str) -> Bool {
  (every (key, stored) in rows {
    key.0 == contest_id and key.1 == operator_id and identical(entries.row(key), some(stored))
  })
    and (every key: EntryKey {
      if key.0 == contest_id and key.1 == operator_id and entries.row(key) is not none {
        any row in rows { row.0 == key }
      }
    })
    and rows.strictly_sorted((a, b) => a.0.2 < b.0.2)
}

proof fn whole_logs_agree(a: [Row], b: [Row], entries: Entries, contest_id: Int, operator_id: Str) {
  require is_whole_log(a, entries, contest_id, operator_id)
  require is_whole_log(b, entries, contest_id, operator_id)
  claim identical(a, b)

  same_members_sorted(a, b, (x, y) => x.0.2 < y.0.2)
}
