// The loft's list of boats, and one boat's own screen.
import calls
import fields
import icons { Icon }
import router
import extra/data_table { DataTable }
import widgets/dialog
import ../../src/account
import ../../src/boats { BoatDetails, ShownBoat }
import ../../src/sails
import ./boat_forms { EditBoatDialog, NewBoatDialog }
import ./layout { Shell }
import ./sail_forms { NewSailDialog }
import ./sail_parts { SailList }

data BoatRow { id: Text, name: Text, design: Text, owner: Text, berth: Text }

BoatRow is fields.Fields

fn BoatRow.new(boat: ShownBoat) -> BoatRow {
  BoatDetails { name, design, berth, .. } = boat.details
  BoatRow { id: boat.id, name, design, owner: boat.owner, berth }
}

view BoatsScreen() at "/boats" in Shell {
  live all_boats = await Server.boats.list()
  live is_sailmaker = await Server.account.is_sailmaker()
  live rows = @all_boats.map(it => BoatRow(it))
  live columns = [
    data_table.column("name", "Boat"),
    data_table.column("design", "Make and model"),
    data_table.column("owner", "Owner"),
    data_table.column("berth", "Kept at"),
  ]
  live table = data_table.table(@rows, row => row.id, @columns, default_sort: "name")
  var is_adding = false

  <title>"Boats"</title>
  <header>
    <h1>"Boats"</h1>
    <button class="primary" on.click={@is_adding = true}>
      <Icon name={icons.plus}/>"Add a boat"
    </button>
  </header>
  <DataTable table={@table} label="Boats" empty="No boats yet. Add one, or its owner can.">
    view cell(row, field) {
      match field {
        "name" => <a class="row-link" href="/boats/{row.id}">{row.name}</a>
        else => "{@table.cell_text(row, field)}"
      }
    }
  </DataTable>
  if @is_adding {
    <NewBoatDialog asks_for_owner={@is_sailmaker} on.close={@is_adding = false}/>
  }
}

view BoatScreen(id: Text) at "/boats/{id}" in Shell {
  live boat = await Server.boats.one(id)
  live all_sails = await Server.sails.list()
  live is_sailmaker = await Server.account.is_sailmaker()
  live decision = calls.deciding_on(@boat)
  var is_editing = false
  var is_starting = false

  fn remove() {
    if await dialog.confirm(
      "Remove {@boat.details.name}?",
      accept: "Remove",
      is_destructive: true,
    ) {
      await Server.boats.remove(@decision.seen)
      router.push("/")
    }
  }

  <title>{@boat.details.name}</title>
  <header>
    <hgroup><h1>{@boat.details.name}</h1><p>{describe(@boat.details)}</p></hgroup>
    <button class="ghost" on.click={@is_editing = true}>
      <Icon name={icons.pencil}/>"Edit boat"
    </button>
    <button class="ghost" on.click={await remove()}>
      <Icon name={icons.trash_2}/>"Remove boat"
    </button>
  </header>
  <p class="muted">
    "Owned by {@boat.owner}, who measures in {@boat.details.tape.label.lower_ascii()}."
  </p>
  <section>
    <header>
      <h2>"Sails"</h2>
      if @is_sailmaker {
        <button class="primary" on.click={@is_starting = true}>
          <Icon name={icons.plus}/>"Start a sail"
        </button>
      }
    </header>
    <SailList sails={@all_sails.filter(it => it.boat_id == id)}/>
  </section>
  if @is_starting {
    <NewSailDialog boats={[@boat]} on.close={@is_starting = false}/>
  }
  if @is_editing {
    <EditBoatDialog boat={@boat} on.close={@is_editing = false}/>
  }
}

pub fn describe(boat: BoatDetails) -> Text {
  [Text(boat.design), Text(boat.berth)].filter(it => not it.is_blank()).join(" · ")
}
