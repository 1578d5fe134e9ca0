// A contact whose first press of "Log it" doesn't get through at once.
import test_tabs
import server/scenarios { wait }
import ./closing { closing_of, scores }
import ./logs { log_by_form, log_of, logging, morning }
import ./main { play }
import ./manage { announced, manager }
import ./stations { entered }

with scenarios, test_tabs

const try_again = "The server can't be reached. Please try again."

test "a contact that's sent again keeps the time of its first press, and scores" {
  play(() => {
    id = announced(morning)
    entered("bo", id, "K2BO").send(logging(id, "09:00", "W1AW", 4, 1))
    ann = entered("ann", id, "W1AW")
    tab = ann.open_tab("/contests/{id}")
    tab.set_network(:offline)
    log_by_form(tab, "K2BO", "4")
    wait(2m)
    expect tab.is_visible(try_again)
    tab.click("Log it")
    wait(3m)
    expect tab.is_visible(try_again)

    tab.set_network(:ok)
    tab.click("Log it")
    expect log_of(ann, id) == ["09:00 K2BO 1 4"]
    manager().send(closing_of(id))
    expect scores(id) == ["K2BO 1", "W1AW 1"]
  })
}
