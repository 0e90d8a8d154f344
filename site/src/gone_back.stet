// Points out that a buoy has gone back to older values.
import calls
import icons { Icon }
import widgets/dialog { Dialog }
import ../../share/dates
import ../../src/alerts { SettingWarning }
import ./layout { DialogButtons, Field }
import ./words

pub view GoneBack(buoy_id: Text, name: Text, warnings: List<SettingWarning>, may_mark: Bool) {
  live decision = calls.deciding_on(warnings)
  var is_marking = false

  <div class="alert danger gone-back">
    <Icon name={icons.undo_2}/>
    <div>
      <strong>
        <a href="/buoys/{buoy_id}">{name}</a> " has gone back, with no send to explain it"
      </strong>
      <Returns warnings={warnings}/>
    </div>
    if may_mark {
      <button aria-label="Mark {name} as looked into" on.click={@is_marking = true}>
        "Mark as looked into"
      </button>
    }
  </div>
  if @is_marking {
    <Dialog aria-label="Looked into" on.close={@is_marking = false}>
      <form
        on.submit={
          await Server.alerts.review(buoy_id, @decision.seen, form)
          @is_marking = false
        }
      >
        <hgroup>
          <h2>"Mark {name} as looked into"</h2>
          <p>"The warning goes away. Any setting that differs stays on the contact list."</p>
        </hgroup>
        // The dialog hides the warning, to which a return may be added while it's open.
        <Returns warnings={warnings}/>
        <Field
          label="What did you find?"
          name="finding"
          placeholder="It restarted after a brownout"
          autofocus
        />
        <DialogButtons on.cancel={@is_marking = false}/>
      </form>
    </Dialog>
  }
}

view Returns(warnings: List<SettingWarning>) {
  <ul>
    for shown in warnings { <li>{describe(shown)}</li> }
  </ul>
}

fn describe(shown: SettingWarning) -> Text {
  (previous, report, count) =
    (shown.warning.previous, shown.warning.report, shown.warning.numbers.size)
  was = "{words.with_unit(previous.value, shown.unit)} on {dates.day_and_time(previous.at)}"
  now = "{words.with_unit(report.value, shown.unit)} on {dates.day_and_time(report.at)}"
  others = if count > 1 { " That's the newest of {count} returns." } else { "" }
  "{shown.setting} was {was}, and back at {now}.{others}"
}
