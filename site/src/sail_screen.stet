// One sail, as its owner or a sailmaker sees it.
import calls
import icons { Icon }
import router
import widgets/dialog
import widgets/menus
import widgets/tabs
import ../../src/orders
import ../../src/sails { ShownSail }
import ./history_panel { HistoryPanel }
import ./layout { Shell }
import ./next_step { NextStep }
import ./sail_forms { EditSailDialog }
import ./sail_parts { DueDate, StatusBadge }
import ./sheet_editor { SheetEditor }
import ./survey_panel { SurveyPanel }
import ./ticket { Ticket }

table Tab | label: Str {
  ticket  | "Cutting ticket"
  numbers | "Numbers"
  sheet   | "Edit the sheet"
  history | "Messages and history"
}

// The first is the one to open at.
fn tabs_for(sail: ShownSail) -> List<Tab> {
  match sail.status {
    :draft => [:sheet, :numbers]
    :cut => [:ticket, :numbers, :history]
    else => if sail.may_manage { [:numbers, :sheet, :history] } else { [:numbers, :history] }
  }
}

view SailScreen(id: Text, edit tab: Tab? = none) at "/sails/{id}" in Shell {
  live sail = await Server.sails.one(id)
  live offered = tabs_for(@sail)
  live open_tab = @offered.first_where(it => it == @tab) else @offered[0]

  <title>"{@sail.details.name} for {@sail.boat.name}"</title>
  <header>
    <hgroup>
      <h1>{@sail.details.name}</h1>
      <p>
        <StatusBadge status={@sail.status}/>
        " "
        <a href="/boats/{@sail.boat_id}">{@sail.boat.name}</a>
        " · Owner: {@sail.owner} · Sailmaker: {@sail.sailmaker}"
        if @sail.details.due is some(due) {
          " · " <DueDate due={due} status={@sail.status} prefix="Due "/>
        }
      </p>
    </hgroup>
    if @sail.may_manage { <SailMenu sail={@sail}/> }
  </header>
  <NextStep sail={@sail}/>
  <tabs.Tabs
    id="sail"
    class="no-print"
    aria-label="This sail"
    items={@offered}
    selected={@open_tab}
    on.select={@tab = value}
  >
    view label(item) { {item.label} }
  </tabs.Tabs>
  <tabs.Panel id="sail" class="panel">
    match @open_tab {
      :sheet => <SheetEditor sail={@sail}/>
      :history => <HistoryPanel sail_id={id} units={@sail.snapshot.survey.sheet.units}/>
      :ticket => <Ticket sail={@sail}/>
      :numbers => <SurveyPanel sail={@sail}/>
    }
  </tabs.Panel>
}

view SailMenu(sail: ShownSail) {
  live decision = calls.deciding_on(sail.snapshot)
  var is_editing = false

  fn cancel() {
    detail = "Its sheet and any numbers that {sail.owner} has entered will be deleted."
    if await dialog.confirm(
      "Cancel {sail.details.name}?",
      detail: detail,
      accept: "Cancel it",
      decline: "Keep it",
      is_destructive: true,
    ) {
      await Server.orders.cancel(@decision.seen)
      router.push("/")
    }
  }

  <menus.Menu aria-label="More" class="ghost icon">
    view label() { <Icon name={icons.ellipsis}/> }
    <menus.MenuItem on.click={@is_editing = true}>"Change name or date"</menus.MenuItem>
    <menus.MenuItem on.click={await cancel()}>"Cancel this sail"</menus.MenuItem>
  </menus.Menu>
  if @is_editing {
    <EditSailDialog id={sail.snapshot.id} details={sail.details} on.close={@is_editing = false}/>
  }
}
