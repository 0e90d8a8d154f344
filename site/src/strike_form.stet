// The dialogs in which an operator strikes out what was recorded by mistake.
import widgets/dialog { Dialog }
import ../../share/dates
import ../../src/history { Event }
import ../../src/records
import ./layout { DialogButtons, Field }
import ./words

pub view StrikeDialog(buoy_id: Text, logged: Event, on.close) {
  <Dialog aria-label="Strike out a mistake" on.close={on.close()}>
    <form
      on.submit={
        await Server.records.strike(buoy_id, logged.number, form)
        await on.close()
      }
    >
      <hgroup>
        <h2>"Strike out a mistake"</h2>
        <p>
          "It stays in the log, but no longer counts. If a wrong value really was sent or reported, leave it as it is."
        </p>
      </hgroup>
      <fieldset name="setting_ids">
        <legend>
          "Recorded wrongly in the {logged.kind.name} of {dates.day_and_time(logged.happened_at)}"
        </legend>
        for item in logged.items if item.remark != :struck_out {
          <label>
            <input type="checkbox" name="setting_ids" value={item.setting_id}/>
            "{item.setting}: {words.logged_value(item)}"
          </label>
        }
      </fieldset>
      <Field label="What was wrong?" name="reason" required/>
      <DialogButtons label="Strike out" on.cancel={on.close()}/>
    </form>
  </Dialog>
}

pub view StrikeRestartDialog(buoy_id: Text, logged: Event, on.close) {
  <Dialog aria-label="Strike out a restart" on.close={on.close()}>
    <form
      on.submit={
        await Server.records.strike_restart(buoy_id, logged.number, form)
        await on.close()
      }
    >
      <hgroup>
        <h2>"Strike out a restart"</h2>
        <p>
          "The restart of {dates.day_and_time(logged.happened_at)} stays in the log, but no longer counts."
        </p>
      </hgroup>
      <Field label="What was wrong?" name="reason" required/>
      <DialogButtons label="Strike out" on.cancel={on.close()}/>
    </form>
  </Dialog>
}
