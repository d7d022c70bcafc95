// The dialogs that add and edit a boat.
import editing { Draft }
import router
import widgets/combobox { Option }
import widgets/dialog
import ../../share/length { Units }
import ../../src/boats { BoatDetails, ShownBoat }
import ../../src/people
import ./layout { Field, FormButtons, Picker }

pub view NewBoatDialog(asks_for_owner: Bool = false, on.close) {
  var draft = Draft<BoatDetails>.blank().preset((edit new) => new.tape.set(:metric))

  <dialog.Dialog aria-label="New boat" on.close={on.close()}>
    <form
      edits={edit @draft}
      key={1}
      on.submit={
        id = await add_boat(form)
        form.reset()
        router.push("/boats/{id}")
      }
    >
      <h2>"New boat"</h2>
      if asks_for_owner { <OwnerField/> }
      <BoatFields boat={edit @draft}/>
      <FormButtons submit="Add boat" on.cancel={on.close()}/>
    </form>
  </dialog.Dialog>
}

fn add_boat(details: BoatDetails, owner_id: Text?) -> Text {
  if owner_id is some(id) {
    await Server.boats.add_for(id, details)
  } else {
    await Server.boats.add(details)
  }
}

view OwnerField() {
  live everyone = Server.people.list()

  <Picker
    label="Owner"
    name="owner_id"
    no_options="Nobody has that name. Invite them under People first."
    options={(@everyone else []).map(it => Option {
      value: it.id,
      label: "{it.name} ({it.email})",
    })}
  />
}

pub view EditBoatDialog(boat: ShownBoat, on.close) {
  var draft = Draft.of(boat.details)

  <dialog.Dialog aria-label="Boat details" on.close={on.close()}>
    <form
      edits={edit @draft}
      key={boat.id}
      on.submit={
        await Server.boats.update(boat.id, form)
        await on.close()
      }
    >
      <h2>"Boat details"</h2>
      <BoatFields boat={edit @draft}/>
      <FormButtons submit="Save" on.cancel={on.close()}/>
    </form>
  </dialog.Dialog>
}

view BoatFields(edit boat: Draft<BoatDetails>) {
  <Field label="Boat's name" value={edit @boat.name} required/>
  <Field label="Make and model" value={edit @boat.design} placeholder="Contessa 32"/>
  <Field label="Where it's kept" value={edit @boat.berth} placeholder="Harbor and berth"/>
  <label>
    "The tape measure is marked in"
    <select value={edit @boat.tape}>
      for units in Units.all { <option value={units.name}>{units.label}</option> }
    </select>
    <small>"A sail that's already been started keeps its units."</small>
  </label>
}
