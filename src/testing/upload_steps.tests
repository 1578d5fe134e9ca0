// What an operator does and sees in an upload's dialog.
import test_tabs { BrowserTab, css }
import ./desk { rows_shown }

pub const is_outside = "is outside the contest, Mar 1, 2027 · 08:00–10:00 UTC."

pub const outdated =
  "Your log or your callsign had changed, so that press saved nothing. This is a fresh preview."

pub fn choose(tab: BrowserTab, file: [u8]) {
  tab.add_file("log.txt", "text/plain", file)
  tab.type(css("input[type=file]"), "log.txt")
}

pub fn counts(tab: BrowserTab) -> Text {
  [new, already_there, left_out] = tab.texts(css(".upload dd")) else return "no preview"
  "{new} new, {already_there} already there, {left_out} left out"
}

pub fn alerts(tab: BrowserTab) -> List<Text> { tab.texts(css(".upload [role=alert]")) }

pub fn move_times(tab: BrowserTab, minutes: Str, direction: Str) {
  tab.type("Move its times", minutes)
  tab.type("Earlier or later", direction)
}

// Each row has a callsign, both numbers, and the times in the log and in the file.
pub fn refused_for(tab: BrowserTab) -> List<Text> {
  expect tab.is_disabled("Confirm")
    and tab.has_text(
      css(".upload [role=alert]"),
      "Either time may be the wrong one, so move the file's times, correct the entries or replace your log.",
    )
  rows_shown(tab, ".mistimed")
}

pub type Interruption = cancel | reload | elsewhere

pub fn interrupt(tab: BrowserTab, how: Interruption) {
  match how {
    :cancel => tab.click("Cancel")
    :reload => tab.reload()
    :elsewhere => {
      tab.back()
      tab.forward()
    }
  }
}
