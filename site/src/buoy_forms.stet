// The dialog in which an engineer adds a buoy.
import editing { Draft }
import widgets/dialog { Dialog }
import ../../src/buoys { BuoyDetails }
import ./layout { DialogButtons, Field }

pub view NewBuoyDialog(on.close) {
  var draft = Draft<BuoyDetails>.blank()

  <Dialog aria-label="New buoy" on.close={on.close()}>
    <form
      edits={edit @draft}
      key={1}
      on.submit={
        _ = await Server.buoys.add(form)
        await on.close()
      }
    >
      <h2>"New buoy"</h2>
      <BuoyFields buoy={edit @draft}/>
      <DialogButtons on.cancel={on.close()}/>
    </form>
  </Dialog>
}

view BuoyFields(edit buoy: Draft<BuoyDetails>) {
  <Field label="Name" value={edit @buoy.name} required autofocus/>
  <Field label="Location" value={edit @buoy.location} placeholder="Rockall Trough, 57°N 12°W"/>
}
