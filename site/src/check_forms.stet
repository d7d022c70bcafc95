// The dialogs that add or edit one cross-check.
import editing { Draft }
import text_search
import widgets/combobox { MultiSelect, Option }
import widgets/dialog
import ../../share/sheet { Check, CheckDetails, CheckKind, Sheet }
import ../../src/sheets
import ./check_list { formula }
import ./layout { Field, FormButtons }

pub view NewCheckDialog(sail_id: Text, sheet: Sheet, on.close) {
  var draft = Draft<CheckDetails>.blank().preset((edit new) => new.kind.set(:adds_up))

  <dialog.Dialog aria-label="New check" on.close={on.close()}>
    <form
      edits={edit @draft}
      key={sail_id}
      on.submit={
        await Server.sheets.add_check(sail_id, form)
        form.reset()
        await on.close()
      }
    >
      <h2>"New check"</h2>
      <CheckFields sheet={sheet} details={edit @draft}/>
      <FormButtons submit="Add" on.cancel={on.close()}/>
    </form>
  </dialog.Dialog>
}

pub view EditCheckDialog(sail_id: Text, sheet: Sheet, check: Check, on.close) {
  var draft = Draft.of(check.details)

  <dialog.Dialog aria-label="Check" on.close={on.close()}>
    <form
      edits={edit @draft}
      key={check.id}
      on.submit={
        await Server.sheets.update_check(sail_id, check.id, form)
        await on.close()
      }
    >
      <h2>"Edit the check"</h2>
      <CheckFields sheet={sheet} details={edit @draft}/>
      <FormButtons submit="Save" on.cancel={on.close()}/>
    </form>
  </dialog.Dialog>
}

view CheckFields(sheet: Sheet, edit details: Draft<CheckDetails>) {
  live options = sheet.measurements.map(it => Option { value: "{it.id}", label: it.details.name })
  live chosen = (@details.parts.value() else []).map(id => {
    @options.first_where(it => it.value == "{id}") else Option { value: "{id}", label: "(removed)" }
  })

  var search = ""

  <Field label="Name" value={edit @details.name} placeholder="Up the mast" required/>
  <div class="stack field">
    <label for="parts">"Take these measurements"</label>
    <MultiSelect
      id="parts"
      form-part={edit @details.parts}
      chosen={@chosen}
      options={@options.filter(it => text_search.contains(it.label, @search))}
      on.search={@search = value}
      on.change={@details.parts.set(value.filter_map(it => it.value.to_int()))}
    />
  </div>
  <label>
    "How they should compare"
    <select value={edit @details.kind}>
      for kind in CheckKind.all { <option value={kind.name}>{kind.label}</option> }
    </select>
  </label>
  <div>
    <label>
      "Compare them with"
      <select value={edit @details.whole} required>
        <option value="">"Choose a measurement"</option>
        for option in @options key option.value {
          <option value={option.value}>{option.label}</option>
        }
      </select>
    </label>
  </div>
  <Field
    label="Tolerance, in {sheet.units.steps}"
    inputmode="numeric"
    value={edit @details.tolerance}
    required
  />
  if @details.value() is some(check) and sheet.can_judge(check) and not check.parts.is_empty() {
    <p class="alert preview">{formula(check, sheet)}</p>
  }
}
