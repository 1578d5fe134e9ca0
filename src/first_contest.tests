// The example in README.md, step by step.
import test_tabs { BrowserTab, open_blank_tab, open_tab }
import server/scenarios { becomes_true }
import ./account { join_by_form, sign_in_by_form }
import ./main { play }
import ./testing/desk { fill_in, rows_shown }

with scenarios, test_tabs

fn enter_as(tab: BrowserTab, call: Str) {
  tab.type("Your callsign", call)
  tab.click("Enter the contest")
}

test "a first contest runs as README.md shows, whatever the reader's time zone" {
  set_time_limit(2m)
  play(() => {
    admins = open_blank_tab()
    admins.set_time_zone(each("UTC", "America/Los_Angeles", "Pacific/Auckland"))
    admins.visit("/")
    sign_in_by_form(admins, "admin", "a-password")
    admins.click("Announce a contest")
    admins.type("Title", "First Sprint")
    admins.type("Starts", "2027-01-01T00:00")
    admins.type("Ends", "2027-01-01T23:59")
    admins.click("Announce")
    enter_as(admins, "W1AW")

    bos = open_tab("/", browser: "private")
    join_by_form(bos, "Bo")
    bos.click("First Sprint")
    enter_as(bos, "K2BO")

    fill_in(admins, ["K2BO", "1", "4", "1905"])
    admins.click("Log it")
    fill_in(bos, ["W1AW", "4", "7", "1906"])
    bos.click("Log it")

    admins.reload()
    admins.click("Close the logs")
    admins.click("Close and score")
    expect rows_shown(admins, ".standings") == ["1 W1AW Admin 1 0 0 0", "2 K2BO Bo 0 0 1 0"]
    expect becomes_true(15s, () => bos.is_visible("Standings"))

    admins.click("See your checked log")
    expect rows_shown(admins, ".report")
      == ["K2BO 19:05 001 004 Scored K2BO miscopied 001 as 007, which costs only them."]
    bos.click("See your checked log")
    expect rows_shown(bos, ".report")
      == ["W1AW 19:06 004 007 Miscopied W1AW sent 001, but you logged 007."]
  })
}
