// The dialogs in which an engineer adds, edits or deletes a setting.
import calls
import editing { Draft }
import widgets/dialog
import widgets/dialog { Dialog }
import ../../src/catalog { SettingDetails }
import ./layout { DialogButtons, Field }

pub view NewSettingDialog(on.close) {
  var draft = Draft<SettingDetails>.blank()

  <Dialog aria-label="New setting" on.close={on.close()}>
    <form
      edits={edit @draft}
      key={1}
      on.submit={
        _ = await Server.catalog.add(form)
        await on.close()
      }
    >
      <h2>"New setting"</h2>
      <SettingFields setting={edit @draft}/>
      <DialogButtons on.cancel={on.close()}/>
    </form>
  </Dialog>
}

pub view EditSettingDialog(id: Text, details: SettingDetails, on.close) {
  live decision = calls.deciding_on(details)
  var draft = Draft.of(details)

  <Dialog aria-label="Edit the setting" on.close={on.close()}>
    <form
      edits={edit @draft}
      key={id}
      on.submit={
        await Server.catalog.change(id, form)
        await on.close()
      }
    >
      <h2>"Edit the setting"</h2>
      <SettingFields setting={edit @draft}/>
      <DialogButtons on.cancel={on.close()}>
        <button
          type="button"
          class="ghost danger aside"
          on.click={
            if await dialog.confirm(
              "Delete {details.name}?",
              accept: "Delete it",
              is_destructive: true,
            ) {
              await Server.catalog.remove(id, @decision.seen)
            }
          }
        >
          "Delete"
        </button>
      </DialogButtons>
    </form>
  </Dialog>
}

view SettingFields(edit setting: Draft<SettingDetails>) {
  <div class="side-by-side">
    <Field
      label="Name"
      value={edit @setting.name}
      placeholder="Reading interval"
      required
      autofocus
    />
    <Field label="Name on the buoy" value={edit @setting.code} placeholder="read_every" required/>
  </div>
  <Field label="What it does" value={edit @setting.about}/>
  <label>
    "Kind of value"
    <select value={edit @setting.kind}>
      <option value="number">"A number"</option>
      <option value="choice">"One of a few choices"</option>
      <option value="text">"Any text"</option>
    </select>
  </label>
  if @setting.kind.value() is some(:number) {
    <div class="side-by-side">
      <Field label="Unit" value={edit @setting.unit} placeholder="min"/>
      <Field label="Lowest" value={edit @setting.lowest} placeholder="No limit"/>
      <Field label="Highest" value={edit @setting.highest} placeholder="No limit"/>
    </div>
  } else if @setting.kind.value() is some(:choice) {
    <Field label="Choices" value={edit @setting.choices} placeholder="on, off" required/>
  }
  <Field
    label="Factory default"
    value={edit @setting.factory_default}
    placeholder="Optional. Its value after a restart."
  />
}
