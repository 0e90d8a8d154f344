// The fields that say when a send, a report or a restart happened.
import calls { CallError }
import editing { Draft }
import ../../share/dates
import ../../share/refusals
import ../../src/timing { Minute, When }
import ./layout { Field }

// The server's doubt about a time that's long ago. It's the one to ask, since a device's clock can
// be wrong.
pub data Doubt { about: Minute, message: Text }

// Any other refusal is passed on.
pub fn doubt_in(refusal: CallError, when: Draft<When>) -> Doubt {
  if refusal.code != refusals.long_ago { fail refusal }
  Doubt { about: typed_minute(when) else fail refusal, message: refusal.message }
}

fn typed_minute(when: Draft<When>) -> Minute? {
  Minute { day: try when.earlier.day.value(), clock: try when.earlier.clock.value() }
}

pub view WhenFields(question: Str, edit when: Draft<When>, doubt: Doubt?) {
  <fieldset class="when">
    <legend>{question}</legend>
    <div class="row">
      <label><input type="radio" value="now" checked={edit @when}/>"Just now"</label>
      <label><input type="radio" value="earlier" checked={edit @when}/>"Earlier"</label>
    </div>
    <small class="muted">"Enter “Just now” records in the order that they happened."</small>
    if @when.earlier.is_on() {
      <div class="side-by-side">
        <Field label="Date in UTC" type="date" value={edit @when.earlier.day} required/>
        <Field label="Time in UTC" type="time" value={edit @when.earlier.clock} required/>
      </div>
      if doubt is some(asked) and asked.about == typed_minute(@when) {
        <LongAgo doubt={asked} agreed={edit @when.earlier.agreed}/>
      }
    }
  </fieldset>
}

view LongAgo(doubt: Doubt, edit agreed: Draft<Minute?>) {
  live at =
    doubt.about.day.start_of_day() + 1h * doubt.about.clock.hour + 1m * doubt.about.clock.minute

  <div class="alert warning long-ago" role="alert">
    <div class="stack">
      <p>
        <strong>{doubt.message}</strong> " Nothing is saved until you correct it, or agree to it."
      </p>
      <label>
        <input
          type="checkbox"
          data-never-store=""
          checked={@agreed.value() == doubt.about}
          on.change={@agreed.set(if checked { doubt.about } else { none })}
        />
        "Yes, it was on {dates.day_and_time(@at)}"
      </label>
    </div>
  </div>
}
