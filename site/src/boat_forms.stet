// The dialogs that add and edit a boat.
import editing { Draft }
import widgets/dialog
import ../../share/length { Units }
import ../../src/boats { BoatDetails }
import ./layout { Field, FormButtons }

pub view NewBoatDialog(on.close) {
  var draft = Draft<BoatDetails>.blank().preset((edit new) => new.tape.set(:metric))

  <dialog.Dialog aria-label="New boat" on.close={on.close()}>
    <form
      edits={edit @draft}
      key={1}
      on.submit={
        _ = await Server.boats.add(form)
        form.reset()
        await on.close()
      }
    >
      <h2>"New boat"</h2>
      <BoatFields boat={edit @draft}/>
      <FormButtons submit="Add boat" on.cancel={on.close()}/>
    </form>
  </dialog.Dialog>
}

view BoatFields(edit boat: Draft<BoatDetails>) {
  <Field label="Boat's name" value={edit @boat.name} required/>
  <Field label="Make and model" value={edit @boat.design} placeholder="Contessa 32"/>
  <Field label="Where it's kept" value={edit @boat.berth} placeholder="Harbor and berth"/>
  <label>
    "The tape measure is marked in"
    <select value={edit @boat.tape}>
      for units in Units.all { <option value={units.name}>{units.label}</option> }
    </select>
  </label>
}
