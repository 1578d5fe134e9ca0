// The other stations in a contest, which are the ones that an operator can score with.
import ../../src/stations { ListedStation }

const max_suggestions = 6

pub type OtherStations { calls: List<Text> }

pub fn OtherStations.new(roster: [ListedStation]) -> OtherStations {
  OtherStations { calls: roster.filter(it => not it.is_mine).map(it => Text(it.station.call)) }
}

// The form, the log and an upload's preview all flag a callsign by this.
pub fn OtherStations.has_entered(self, call: Str) -> Bool { @calls.any(it => it == call) }

pub fn OtherStations.containing(self, fragment: Str) -> List<Text> {
  @calls.filter(call => call.contains(fragment))
}

// These are for an operator who caught only part of a callsign.
pub fn OtherStations.suggestions(self, fragment: Str) -> List<Text> {
  if fragment.size < 2 or @has_entered(fragment) { return [] }
  var found = @containing(fragment)
  found.truncate(max_suggestions)
  found
}
