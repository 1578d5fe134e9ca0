// The form that an operator logs contacts in. It's made for the keyboard, as contest loggers are:
// a callsign, Space, the number heard, and Enter.
import widgets/combobox
import ../../share/callsign
import ../../share/contest { Contest }
import ../../share/entry
import ../../share/utc
import ../../src/logs { LoggedEntry }
import ./clock
import ./layout { Field }

const max_suggestions = 6

// `other_calls` are the callsigns of the other stations that have entered.
pub view EntryForm(contest: Contest, log: List<LoggedEntry>, other_calls: List<Text>) {
  var typed_call = ""
  var just_logged: Text? = none
  live call = callsign.tidy(@typed_call)
  live suggestions = suggested(other_calls, @call)
  live next_serial = min((log.map(it => Int(it.entry.sent)).max() else 0) + 1, entry.max_serial)
  live is_over = contest.phase(clock.now) is :logs_due

  fn start_next() {
    @typed_call = ""
    Window.focus("worked")
  }

  // allow(unchecked-edit): the next serial number is only a suggestion.
  <form
    class="entry-form dark"
    aria-label="Log a contact"
    on.submit={
      await Server.logs.add(contest.id, form)
      @just_logged = @call
      form.reset()
      start_next()
    }
    on.keydown.escape={
      @just_logged = none
      form.reset()
      start_next()
    }
  >
    <div>
      <label for="worked">"Callsign"</label>
      <combobox.Combobox
        id="worked"
        name="call"
        class="call-input"
        required
        autofocus
        spellcheck="false"
        autocapitalize="characters"
        no_options=""
        text={@typed_call}
        options={@suggestions}
        on.keydown.space.prevent={Window.focus("heard")}
        on.input={@typed_call = value}
        on.pick={
          @typed_call = value
          Window.focus("heard")
        }
      >
        view row(suggestion) { <span class="call">{suggestion}</span> }
      </combobox.Combobox>
    </div>
    <Field
      label="Sent"
      name="sent"
      value={@next_serial.zero_pad(3)}
      inputmode="numeric"
      required
      autocomplete="off"
    />
    <Field
      label="Heard"
      name="heard"
      id="heard"
      on.keydown.space.prevent={Window.focus("time")}
      inputmode="numeric"
      required
      autocomplete="off"
    />
    <Field
      label="Time (UTC)"
      name="time"
      id="time"
      inputmode="numeric"
      autocomplete="off"
      placeholder={if @is_over { "hhmm" } else { "now" }}
    />
    <button class="primary">"Log it"</button>
    <p class="advice" role="status">
      if log.last_where(it => it.entry.worked == @call) is some(earlier) {
        <span class="warning">
          "You logged {@call} at {utc.clock(earlier.entry.at)}. A station scores only once."
        </span>
      } else if callsign.is_callsign(@call)
          and not other_calls.any(other => other.contains(@call)) {
        <span class="warning">"No other station has entered as {@call}. Check the callsign."</span>
      } else if @call.is_empty() and @just_logged is some(logged) {
        <span class="success">"Logged {logged}."</span>
      } else if contest.phase(clock.now) is :upcoming {
        "You can log contacts from {utc.clock(contest.details.starts)} UTC on the day."
      } else if @is_over {
        "The contest is over. Until the logs close, you can still add a contact with its time."
      } else {
        "Type a callsign, Space, the number you heard, and Enter. Escape starts over."
      }
    </p>
  </form>
}

// The callsigns that have this fragment in them, for an operator who caught only part of one.
fn suggested(calls: [Text], fragment: Str) -> List<Text> {
  if fragment.size < 2 or calls.has(Text(fragment)) { return [] }
  var found = calls.filter(call => call.contains(fragment))
  found.truncate(max_suggestions)
  found
}
