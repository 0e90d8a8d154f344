// The dialog in which an operator records that a buoy restarted.
import editing { Draft }
import widgets/dialog { Dialog }
import widgets/toasts
import ../../src/records
import ../../src/timing { When }
import ./layout { DialogButtons, Field }
import ./when_fields { Doubt, WhenFields, doubt_in }

pub view RestartDialog(buoy_id: Text, name: Text, on.close) {
  var when = Draft.of(When.now)
  var doubt: Doubt? = none

  <Dialog aria-label="Restart of {name}" on.close={on.close()}>
    <form
      edits={edit @when}
      key={buoy_id}
      on.submit={
        await Server.records.restart(buoy_id, form) catch refusal {
          @doubt = doubt_in(refusal, @when)
          return
        }

        toasts.show("The restart is in the log.", kind: :success)
        await on.close()
      }
    >
      <hgroup>
        <h2>"Restart of {name}"</h2>
        <p>
          "This is also for a power loss or a swapped board. No report from before it confirms a setting."
        </p>
      </hgroup>
      <WhenFields question="When did the buoy restart?" when={edit @when} doubt={@doubt}/>
      <Field label="Note" name="note" placeholder="Optional"/>
      <DialogButtons label="Record" on.cancel={on.close()}/>
    </form>
  </Dialog>
}
