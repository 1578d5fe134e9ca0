// What the check finds once the logs are closed.
import json { Json }
import ./callsign { Callsign }
import ./contest { Minute }
import ./entry { Entry }

pub type Verdict = scored | missing | miscopied | repeated

// Why an entry got its verdict. `theirs` is the entry in the other log that shows it.
pub type Finding =
  | confirmed(theirs: Entry)
  | misheard(theirs: Entry)
  | repeat_of(at: Minute)
  | no_log
  | not_in_log
  | too_far_apart(theirs: Entry)
  | paired_elsewhere(theirs: Entry)
  // The numbers and times suggest that the contact was really with `station`.
  | wrong_call_here(station: Callsign, theirs: Entry)
  // They suggest that the other operator wrote down the wrong callsign for this station.
  | wrong_call_there(theirs: Entry)

pub table Finding.verdict(self) -> Verdict {
  :confirmed(_)                                  => :scored
  :misheard(_)                                   => :miscopied
  :repeat_of(_)                                  => :repeated
  :no_log or :not_in_log or :too_far_apart(_) or :paired_elsewhere(_) => :missing
  :wrong_call_here(_, _) or :wrong_call_there(_) => :missing
}

pub data CheckedEntry { entry: Entry, finding: Finding }

// How many of a log's entries got each verdict. Each that scored is worth one point.
pub data Tally { scored: Int, missing: Int, miscopied: Int, repeated: Int }

pub fn Tally.of(self, verdict: Verdict) -> Int {
  match verdict {
    :scored => @scored
    :missing => @missing
    :miscopied => @miscopied
    :repeated => @repeated
  }
}

pub fn Tally.logged(self) -> Int { @scored + @missing + @miscopied + @repeated }

pub data Standing { place: Int, call: Callsign, tally: Tally }

// Results are public in full.
pub CheckedEntry is Json
pub Standing is Json
