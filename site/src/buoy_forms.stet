// The dialogs in which an engineer adds or edits a buoy.
import editing { Draft }
import router
import widgets/dialog { Dialog }
import ../../src/buoys { BuoyDetails }
import ./layout { DialogButtons, Field }

pub view NewBuoyDialog(on.close) {
  var draft = Draft<BuoyDetails>.blank()

  <Dialog aria-label="New buoy" on.close={on.close()}>
    <form
      edits={edit @draft}
      key={1}
      on.submit={
        id = await Server.buoys.add(form)
        router.push("/buoys/{id}")
      }
    >
      <h2>"New buoy"</h2>
      <BuoyFields buoy={edit @draft}/>
      <DialogButtons on.cancel={on.close()}/>
    </form>
  </Dialog>
}

pub view EditBuoyDialog(id: Text, details: BuoyDetails, on.close) {
  var draft = Draft.of(details)

  <Dialog aria-label="Edit the buoy" on.close={on.close()}>
    <form
      edits={edit @draft}
      key={id}
      on.submit={
        await Server.buoys.change(id, form)
        await on.close()
      }
    >
      <h2>"Edit the buoy"</h2>
      <BuoyFields buoy={edit @draft}/>
      <label>
        <input type="checkbox" checked={edit @draft.is_retired}/>
        "Retired"
        <small>"It keeps its log, but is left out of the fleet's lists and counts."</small>
      </label>
      <DialogButtons on.cancel={on.close()}/>
    </form>
  </Dialog>
}

view BuoyFields(edit buoy: Draft<BuoyDetails>) {
  <Field label="Name" value={edit @buoy.name} required autofocus/>
  <Field label="Location" value={edit @buoy.location} placeholder="Rockall Trough, 57°N 12°W"/>
}
