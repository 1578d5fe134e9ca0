// The form that an operator logs contacts in. It's made for the keyboard, as contest loggers are:
// a callsign, Space, the number heard, and Enter.
import widgets/combobox
import ../../share/callsign
import ../../share/contest { Contest }
import ../../share/entry { LoggedEntry, TypedEntry }
import ../../share/utc
import ./clock
import ./entry_advice { Advice }
import ./first_press { Press, track_first_press }
import ./layout { Field }
import ./other_stations { OtherStations }
import ./tries { Try }

pub view EntryForm(contest: Contest, log: List<LoggedEntry>, others: OtherStations) {
  var typed_call = ""
  var is_typing_call = false
  var last_saved: Try? = none
  live first = track_first_press(log)
  live call = callsign.tidy(@typed_call)
  live next_serial = min((log.map(it => Int(it.entry.sent)).max() else 0) + 1, entry.max_serial)

  // Another callsign is another contact.
  fn set_call(typed: Str) {
    if callsign.tidy(typed) != @call { @first.forget() }
    @typed_call = typed
  }

  // This takes the fields as plain text, so that a press counts even if one of them is mistyped.
  fn note_press(call: Text, sent: Text, heard: Text) {
    if not (call.is_blank() or sent.is_blank() or heard.is_blank()) { @first.note(@next_serial) }
  }

  fn send(is_first_press: Bool, typed: TypedEntry) -> Try {
    at = await @first.moment_for(@call)
    sent = Try { contest_id: contest.id, typed, first_press: at }
    if is_first_press { await sent.send() } else { await sent.resend() }
    sent
  }

  fn start_next() {
    @typed_call = ""
    @first.forget()
    Window.focus("worked")
  }

  // allow(unchecked-edit): the next serial number is only a suggestion.
  <form
    class="entry-form dark"
    aria-label="Log a contact"
    on.submit={
      is_first_press = @first.press is none
      note_press(form)
      @last_saved = await send(is_first_press, form)
      form.reset()
      start_next()
    }
    on.keydown.escape={
      @last_saved = none
      form.reset()
      start_next()
    }
  >
    <CallBox
      typed={@typed_call}
      others={others}
      is_typing={edit @is_typing_call}
      on.change={set_call(value)}
    />
    <Field
      label="Sent"
      name="sent"
      value={(@first.press?.serial else @next_serial).zero_pad(3)}
      inputmode="numeric"
      required
      autocomplete="off"
    />
    <Field
      label="Heard"
      name="heard"
      id="heard"
      on.keydown.space.prevent={Window.focus("time")}
      inputmode="numeric"
      required
      autocomplete="off"
    />
    <Field
      label="Time (UTC)"
      name="time"
      id="time"
      inputmode="numeric"
      autocomplete="off"
      placeholder={time_hint(contest, @first.press)}
    />
    <button class="primary">"Log it"</button>
    <Advice
      contest={contest}
      log={log}
      others={others}
      call={@call}
      is_typing_call={@is_typing_call}
      last_saved={@last_saved}
    />
  </form>
}

// The minute that the contact gets if no time is typed, or a prompt for one after the contest.
fn time_hint(contest: Contest, first: Press?) -> Text {
  if first is some(press) { return press.at.map(utc.clock) else clock.unknown }
  if clock.phase_of(contest) == :logs_due { "hhmm" } else { "now" }
}

view CallBox(typed: Text, others: OtherStations, edit is_typing: Bool, on.change: Text) {
  live suggestions = others.suggestions(callsign.tidy(typed))

  <div>
    <label for="worked">"Callsign"</label>
    <combobox.Combobox
      id="worked"
      name="call"
      class="call-input"
      required
      autofocus
      spellcheck="false"
      autocapitalize="characters"
      no_options=""
      text={typed}
      options={@suggestions}
      on.keydown.space.prevent={Window.focus("heard")}
      on.input={
        on.change(value)
        @is_typing = true
      }
      on.blur={@is_typing = false}
      on.pick={
        on.change(value)
        Window.focus("heard")
      }
    >
      view row(suggestion) { <span class="call">{suggestion}</span> }
    </combobox.Combobox>
  </div>
}
