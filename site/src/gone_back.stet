// Points out that a buoy has gone back to older values.
import calls
import icons { Icon }
import widgets/dialog { Dialog }
import ../../share/dates
import ../../src/alerts { Alert }
import ./layout { DialogButtons, Field }
import ./words

pub view GoneBack(buoy_id: Text, name: Text, alerts: List<Alert>, may_review: Bool) {
  live decision = calls.deciding_on(alerts)
  var is_reviewing = false

  <div class="alert danger gone-back">
    <Icon name={icons.undo_2}/>
    <div>
      <strong>
        <a href="/buoys/{buoy_id}">{name}</a> " has gone back, with no send to explain it"
      </strong>
      <Returns alerts={alerts}/>
    </div>
    if may_review {
      <button aria-label="Mark {name} as looked into" on.click={@is_reviewing = true}>
        "Mark as looked into"
      </button>
    }
  </div>
  if @is_reviewing {
    <Dialog aria-label="Looked into" on.close={@is_reviewing = false}>
      <form
        on.submit={
          await Server.alerts.review(buoy_id, @decision.seen, form)
          @is_reviewing = false
        }
      >
        <hgroup>
          <h2>"Mark {name} as looked into"</h2>
          <p>"The warning goes away. Any setting that differs stays on the contact list."</p>
        </hgroup>
        // The dialog hides the warning, to which a return may be added while it's open.
        <Returns alerts={alerts}/>
        <Field
          label="What did you find?"
          name="finding"
          placeholder="It restarted after a brownout"
          autofocus
        />
        <DialogButtons on.cancel={@is_reviewing = false}/>
      </form>
    </Dialog>
  }
}

view Returns(alerts: List<Alert>) {
  <ul>
    for alert in alerts { <li>{describe(alert)}</li> }
  </ul>
}

fn describe(alert: Alert) -> Text {
  (previous, report, count) =
    (alert.warning.previous, alert.warning.report, alert.warning.numbers.size)
  was = "{words.with_unit(previous.value, alert.unit)} on {dates.day_and_time(previous.at)}"
  now = "{words.with_unit(report.value, alert.unit)} on {dates.day_and_time(report.at)}"
  others = if count > 1 { " That's the newest of {count} returns." } else { "" }
  "{alert.setting} was {was}, and back at {now}.{others}"
}
