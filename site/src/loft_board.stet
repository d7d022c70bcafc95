// A sailmaker's first screen, with every sail and where it has got to.
import fields
import icons { Icon }
import time
import extra/data_table { DataTable, FilterOption }
import ../../share/status { Status }
import ../../src/boats { ShownBoat }
import ../../src/sails { ListedSail }
import ./sail_forms { NewSailDialog }
import ./sail_parts { describe_progress, DueDate, StatusBadge }

data SailRow {
  id: Text,
  name: Text,
  boat: Text,
  owner: Text,
  status: Status,
  progress: Text,
  due: time.Date?,
}

SailRow is fields.Fields

fn SailRow.new(sail: ListedSail) -> SailRow {
  ListedSail { id, name, boat, owner, status, due, .. } = sail
  SailRow { id, name, boat, owner, status, due, progress: describe_progress(sail.progress) }
}

// The sails that are waiting for the loft come first, and those that are done come last.
table urgency(status: Status) -> Int {
  :signed                           => 0
  :deciding                         => 1
  :draft                            => 2
  :failing or :measuring or :agreed => 3
  :cut                              => 4
}

pub view LoftBoard(boats: List<ShownBoat>, sails: List<ListedSail>) {
  live rows = sails
    .sorted_by(it => (urgency(it.status), it.due is none, it.due?.day_number() else 0))
    .map(it => SailRow(it))
  live columns = [
    data_table.column("name", "Sail"),
    data_table.column("boat", "Boat"),
    data_table.column("owner", "Owner"),
    data_table.column("status", "Status", options: Status.all.map(it => FilterOption {
      value: it.name,
      label: it.label,
    })),
    data_table.column("progress", "Progress", sortable: false, searchable: false),
    data_table.column("due", "Due"),
  ]
  live table = data_table.table(@rows, row => row.id, @columns)
  var is_starting = false

  <title>"The loft"</title>
  <header>
    <h1>"The loft"</h1>
    if boats.is_empty() {
      <a class="button primary" href="/boats">"Add the first boat"</a>
    } else {
      <button class="primary" on.click={@is_starting = true}>
        <Icon name={icons.plus}/>"Start a sail"
      </button>
    }
  </header>
  <dl class="stats">
    <div><dt>"Ready to cut"</dt><dd>{sails.count(it => it.status is :signed)}</dd></div>
    <div><dt>"Loft to decide"</dt><dd>{sails.count(it => it.status is :deciding)}</dd></div>
    <div><dt>"Drafts to send"</dt><dd>{sails.count(it => it.status is :draft)}</dd></div>
    <div>
      <dt>"With their owners"</dt>
      <dd>{sails.count(it => it.status is :measuring | :failing | :agreed)}</dd>
    </div>
    <div><dt>"Failing a check"</dt><dd>{sails.count(it => it.status is :failing)}</dd></div>
  </dl>
  <DataTable table={@table} label="Sails" empty="No sails yet.">
    view cell(row, field) {
      match field {
        "name" => <a class="row-link" href="/sails/{row.id}">{row.name}</a>
        "status" => <StatusBadge status={row.status}/>
        "due" => if row.due is some(due) { <DueDate due={due} status={row.status}/> }
        else => "{@table.cell_text(row, field)}"
      }
    }
  </DataTable>
  if @is_starting {
    <NewSailDialog boats={boats} on.close={@is_starting = false}/>
  }
}
