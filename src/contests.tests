import test_tabs { open_tab }
import time
import server/scenarios
import ../share/contest { Details, Minute }
import ./account { join_by_form }
import ./main { play }

// A time on the day that every scene starts, which it does just after 09:00 UTC.
pub fn today_at(clock: Str) -> Minute {
  moment = time.parse("2027-03-01T{clock}:00Z") else panic("not a time")
  Minute.of(moment) else panic("not a whole minute")
}

// This has just ended when a scene starts.
pub const sprint = Details {
  title: "Monday Sprint",
  starts: today_at("07:00"),
  ends: today_at("08:30"),
}

test "a newcomer joins a club with no contests, and a sign-out clears every tab"
    with scenarios, test_tabs {
  play(() => {
    tab = open_tab("/")
    join_by_form(tab, "ann")
    expect tab.is_visible("No contest is coming up.")
    open_tab("/account").click("Sign out")
    expect tab.is_visible("Sign in") and not tab.is_visible("No contest is coming up.")
  })
}
