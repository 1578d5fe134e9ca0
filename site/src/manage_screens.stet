// The forms in which a manager announces a contest and edits it.
import calls
import editing { Draft }
import router
import widgets/dialog
import ../../share/contest { Contest, Details }
import ../../share/utc
import ../../src/account
import ../../src/manage
import ./layout { Field, Shell }

view AnnounceScreen() at "/announce" in Shell {
  live me = await Server.account.me()
  var draft = Draft<Details>.blank()

  <title>"Announce a contest"</title>
  <main class="flow narrow">
    <h1>"Announce a contest"</h1>
    if @me.is_manager {
      <form
        edits={edit @draft}
        key={0}
        on.submit={
          id = await Server.manage.announce(form)
          form.reset()
          router.push("/contests/{id}")
        }
      >
        <DetailsFields details={edit @draft}/>
        <footer>
          <button class="primary">"Announce"</button>
          <button type="button" on.click={router.push("/")}>"Cancel"</button>
        </footer>
      </form>
    } else {
      <p>"Only a manager can announce a contest."</p>
    }
  </main>
}

view EditContestScreen(id: Int) at "/contests/{id}/edit" in Shell {
  live contest = await Server.manage.editable(id)
  var draft = Draft.of(@contest.details)

  <title>"Edit the contest"</title>
  <main class="flow narrow">
    <header>
      <h1>"Edit the contest"</h1>
      <DeleteButton contest={@contest}/>
    </header>
    <form
      edits={edit @draft}
      key={id}
      on.submit={
        await Server.manage.update(id, form)
        router.push("/contests/{id}")
      }
    >
      <DetailsFields details={edit @draft}/>
      <footer>
        <button class="primary">"Save"</button>
        <button type="button" on.click={router.push("/contests/{id}")}>"Cancel"</button>
      </footer>
    </form>
  </main>
}

view DetailsFields(edit details: Draft<Details>) {
  <Field label="Title" value={edit @details.title} placeholder="Winter 2 m Sprint" required/>
  <div class="columns">
    <Field label="Starts" type="datetime-local" value={edit @details.starts} required/>
    <Field label="Ends" type="datetime-local" value={edit @details.ends} required/>
  </div>
  <p class="muted hint">
    "Give these in your own time zone."
    if @details.starts.value() is some(starts) and @details.ends.value() is some(ends) {
      " The logs will run from {utc.clock(starts)} to {utc.clock(ends)} UTC."
    }
  </p>
  <Field
    label="Minutes that two logs may differ by"
    type="number"
    value={edit @details.tolerance}
    required
  />
  <label>
    "Notes for operators"
    <textarea
      value={edit @details.notes}
      placeholder="Frequencies, modes, and when logs are due"
    ></textarea>
  </label>
}

view DeleteButton(contest: Contest) {
  live decision = calls.deciding_on(contest)

  <button
    class="ghost danger"
    on.click={
      if await dialog.confirm(
        "Delete {contest.details.title}?",
        accept: "Delete",
        is_destructive: true,
      ) {
        await Server.manage.delete(@decision.seen)
        router.push("/")
      }
    }
  >
    "Delete contest"
  </button>
}
