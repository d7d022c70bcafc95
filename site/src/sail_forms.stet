// The dialogs in which a sailmaker starts a sail, or changes its name and date.
import editing { Draft }
import router
import widgets/combobox { Option }
import widgets/dialog
import ../../src/boats { ShownBoat }
import ../../src/orders { Source }
import ../../src/sail { SailDetails }
import ../../src/sails
import ../../src/standard_sheets { StandardSheet }
import ./layout { Field, FormButtons, Picker }

// `boats` has those that the sail may be for.
pub view NewSailDialog(boats: List<ShownBoat>, on.close) {
  var is_copying = false

  fn start(boat_id: Text, details: SailDetails, standard: StandardSheet?, copy_of: Text?) -> Text {
    source: Source = if copy_of is some(id) {
      :copy_of(id)
    } else {
      :standard(standard else :blank)
    }

    await Server.orders.start(boat_id, details, source)
  }

  <dialog.Dialog aria-label="New sail" on.close={on.close()}>
    // allow(unchecked-edit): This only adds a sail, and suggests its boat.
    <form
      on.submit={
        id = await start(form)
        form.reset()
        router.push("/sails/{id}")
      }
    >
      <h2>"New sail"</h2>
      <Picker
        label="Boat"
        name="boat_id"
        options={boats.map(it => Option { value: it.id, label: "{it.details.name} ({it.owner})" })}
      />
      <Field label="Sail's name" name="name" placeholder="Cruising main, two reefs" required/>
      <Field label="Due (optional)" name="due" type="date"/>
      <label>
        <input type="checkbox" checked={edit @is_copying}/>"Copy the sheet of an earlier sail"
      </label>
      if @is_copying {
        <EarlierSailPicker/>
      } else {
        <label>
          "Start from"
          <select name="standard">
            for standard in StandardSheet.all {
              <option value={standard.name}>{standard.label}</option>
            }
          </select>
        </label>
      }
      <p class="muted">"You can change the sheet before the owner sees it."</p>
      <FormButtons submit="Create draft" on.cancel={on.close()}/>
    </form>
  </dialog.Dialog>
}

view EarlierSailPicker() {
  live earlier = Server.sails.list()

  if @earlier is some(found) {
    <Picker
      label="Earlier sail"
      name="copy_of"
      options={found.map(it => Option { value: it.id, label: "{it.name} for {it.boat}" })}
    />
  }
}

pub view EditSailDialog(id: Text, details: SailDetails, on.close) {
  var draft = Draft.of(details)

  <dialog.Dialog aria-label="Sail details" on.close={on.close()}>
    <form
      edits={edit @draft}
      key={id}
      on.submit={
        await Server.orders.update(id, form)
        await on.close()
      }
    >
      <h2>"Sail details"</h2>
      <Field label="Sail's name" value={edit @draft.name} required/>
      <Field label="Due (optional)" type="date" value={edit @draft.due}/>
      <FormButtons submit="Save" on.cancel={on.close()}/>
    </form>
  </dialog.Dialog>
}
