// The form that an operator logs contacts in. It's made for the keyboard, as contest loggers are:
// a callsign, Space, the number heard, and Enter.
import calls
import widgets/combobox
import ../../share/callsign
import ../../share/contest { Contest }
import ../../share/entry { LoggedEntry, TypedEntry }
import ../../share/utc
import ../../src/logs
import ./clock
import ./layout { Field }
import ./other_stations { OtherStations }
import ./server_clock { Instant }
import ./tries { Try }

// The first press of "Log it" for a contact. `at` is by the server's clock, once that's known.
// `serial` stays the suggestion, since a try whose reply was lost may already be in the log.
data FirstPress { instant: Instant, serial: Int, at: Moment? = none }

pub view EntryForm(contest: Contest, log: List<LoggedEntry>, others: OtherStations) {
  var typed_call = ""
  var is_typing_call = false
  var just_logged: Try? = none
  var first_press: FirstPress? = none
  live call = callsign.tidy(@typed_call)
  live suggestions = others.suggestions(@call)
  live next_serial = min((log.map(it => Int(it.entry.sent)).max() else 0) + 1, entry.max_serial)
  live is_over = clock.phase_of(contest) == :logs_due
  live earlier = log.last_where(it => it.entry.worked == @call)?.entry.at

  // Part of an entered callsign may only be unfinished, until its box has been left.
  live is_unknown = callsign.is_callsign(@call)
    and not others.has_entered(@call)
    and (not @is_typing_call or others.containing(@call).is_empty())

  // Another callsign is another contact.
  fn set_call(typed: Str) {
    if callsign.tidy(typed) != @call { @first_press = none }
    @typed_call = typed
  }

  // This takes the fields as plain text, so that a press counts even if one of them is mistyped.
  fn note_press(call: Text, sent: Text, heard: Text) {
    if @first_press is not none or call.is_blank() or sent.is_blank() or heard.is_blank() { return }
    @first_press = FirstPress { instant: server_clock.this_instant(), serial: @next_serial }
  }

  // The first answer stands, so that every try has the minute that the time box shows.
  fn date_first_press() {
    press = @first_press else return
    at = press.at else await server_clock.time_of(press.instant)
    if @first_press == press { @first_press = FirstPress { ..press, at } }
  }

  fn send(is_first_press: Bool, typed: TypedEntry) -> Try {
    await date_first_press()
    press = @first_press else fail calls.invalid("That contact wasn't logged.")  // after Escape
    var at = press.at else panic("it has just been dated")

    // Tries find each other by this moment, so one that another callsign has taken won't do.
    if tries.entry_for(at, log) is some(made) and made.worked != @call {
      at = entry.press_after(at)
      @first_press = FirstPress { ..press, at }
    }

    sent = Try { contest_id: contest.id, typed, first_press: at }
    if is_first_press { await sent.send() } else { await sent.resend() }
    sent
  }

  fn start_next() {
    @typed_call = ""
    @first_press = none
    Window.focus("worked")
  }

  // A press that's stopped sends nothing, and the time box still has to show its minute.
  task show_first_press {
    restart on @first_press, server_clock.latest

    await date_first_press() catch _ {}  // The next reading tries again.
  }

  // allow(unchecked-edit): the next serial number is only a suggestion.
  <form
    class="entry-form dark"
    aria-label="Log a contact"
    on.submit={
      is_first_press = @first_press is none
      note_press(form)
      @just_logged = await send(is_first_press, form)
      form.reset()
      start_next()
    }
    on.keydown.escape={
      @just_logged = none
      form.reset()
      start_next()
    }
  >
    <div>
      <label for="worked">"Callsign"</label>
      <combobox.Combobox
        id="worked"
        name="call"
        class="call-input"
        required
        autofocus
        spellcheck="false"
        autocapitalize="characters"
        no_options=""
        text={@typed_call}
        options={@suggestions}
        on.keydown.space.prevent={Window.focus("heard")}
        on.input={
          set_call(value)
          @is_typing_call = true
        }
        on.blur={@is_typing_call = false}
        on.pick={
          set_call(value)
          Window.focus("heard")
        }
      >
        view row(suggestion) { <span class="call">{suggestion}</span> }
      </combobox.Combobox>
    </div>
    <Field
      label="Sent"
      name="sent"
      value={(@first_press?.serial else @next_serial).zero_pad(3)}
      inputmode="numeric"
      required
      autocomplete="off"
    />
    <Field
      label="Heard"
      name="heard"
      id="heard"
      on.keydown.space.prevent={Window.focus("time")}
      inputmode="numeric"
      required
      autocomplete="off"
    />
    <Field
      label="Time (UTC)"
      name="time"
      id="time"
      inputmode="numeric"
      autocomplete="off"
      placeholder={
        if @first_press is some(press) {
          press.at.map(utc.clock) else clock.unknown
        } else if @is_over {
          "hhmm"
        } else {
          "now"
        }
      }
    />
    <button class="primary">"Log it"</button>
    <p class="advice" role="status">
      if @is_unknown or @earlier is not none {
        if @is_unknown {
          <span class="warning">
            "No other station has entered as {@call}. Check the callsign."
          </span>
        }
        if @earlier is some(at) {
          <span class="warning">
            "You logged {@call} at {utc.clock(at)}. A station scores only once."
          </span>
        }
      } else if @call.is_empty() and @just_logged is some(sent) and sent.is_in(log) {
        <span class="success">"Logged {callsign.tidy(sent.typed.call)}."</span>
      } else if clock.phase_of(contest) == :upcoming {
        "You can log contacts from {utc.clock(contest.details.starts)} UTC on the day."
      } else if @is_over {
        "The contest is over. Until the logs close, you can still add a contact with its time."
      } else {
        "Type a callsign, Space, the number you heard, and Enter. Escape starts over."
      }
    </p>
  </form>
}
