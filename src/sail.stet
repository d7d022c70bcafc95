// A sail, as it's saved.
import time
import server/private_rows { Private }
import server/store
import ../share/asking { to_decide }
import ../share/length { Length }
import ../share/sheet { Sheet, Title }
import ../share/survey { Acceptance, Survey }
import ./boat { BoatDetails }
import ./sail_rules

pub data SailDetails { name: Title, due: time.Date? = none }

// A sign-off has its own copy of what was signed, so it can't come to mean other numbers.
pub data SignOff { at: Moment, survey: Survey }

// A boat or a person can be renamed at any time, so a cut has its own copy of what they were
// called.
pub data CutNames { boat: BoatDetails, owner: Text, sailmaker: Text, cut_by: Text }

// `names` is none only if the sail was cut by a release that didn't save them.
pub data Cutting { at: Moment, sailmaker_id: Text, sign_off: SignOff, names: CutNames? = none }

// A draft hasn't been sent to the owner, who can't see it.
pub type Stage = draft | measuring | signed(SignOff) | cut(Cutting)

pub data Sail {
  boat_id: Text,
  sailmaker_id: Text,  // who started it
  details: SailDetails,
  survey: Survey,
  confirmed: List<Int> = [],  // the measurements that were taken again and came out close
  stage: Stage = :draft,
}

pub fn Sail.sign_off(self) -> SignOff? {
  // The rules all go by this, so only these claims would notice a mistake in it.
  claim if @stage is :signed(given) { result == given }
  claim if @stage is :cut(cutting) { result == cutting.sign_off }
  claim (result is none) == (@stage is :draft | :measuring)

  match @stage {
    :draft | :measuring => none
    :signed(sign_off) => sign_off
    :cut(cutting) => cutting.sign_off
  }
}

pub fn Sail.cut_names(self) -> CutNames? {
  claim result == if @stage is :cut(cutting) { cutting.names } else { none }

  :cut(cutting) = @stage else return none
  cutting.names
}

pub fn Sail.awaits_loft(self) -> Bool { not to_decide(@survey, @confirmed).is_empty() }

fn Sail.withdraw_sign_off(edit self) {
  if @stage is :signed(_) { @stage = :measuring }
}

pub fn Sail.confirm(edit self, id: Int) {
  claim @confirmed.has(id) and identical(self, Sail { ..old self, confirmed: @confirmed })

  if not @confirmed.has(id) { @confirmed.push(id) }
}

// Passing none clears it.
pub fn Sail.set_number(edit self, id: Int, length: Length?) {
  claim @survey.numbers.get(id) == length and not @confirmed.has(id) and @stage is not :signed(_)
  claim identical(@stage, if old @stage is :signed(_) { Stage.measuring } else { old @stage })
  claim identical(self, Sail { ..old self, survey: @survey, confirmed: @confirmed, stage: @stage })
  claim identical(@survey.sheet, old @survey.sheet)
  claim every other: Int {
    other == id or @survey.numbers.get(other) == (old @survey.numbers).get(other)
  }

  claim sail_rules.leaves_lofts_part(old self, self)
  claim sail_rules.confirms_only_close_readings(old self, self)
  claim sail_rules.gives_no_acceptance(old self, self)
  claim if (old @survey.numbers).get(id) != length { sail_rules.leaves_acceptances(old self, self) }
  claim if sail_rules.has_no_stale_acceptances(old self) {
    sail_rules.has_no_stale_acceptances(self)
  }

  claim if sail_rules.has_no_stray_numbers(old self) and @survey.sheet.has_measurement(id) {
    sail_rules.has_no_stray_numbers(self)
  }

  if length is some(number) {
    @survey.numbers[id] = number
  } else {
    _ = @survey.numbers.swap_remove(id)
  }

  @confirmed.retain(other => other != id)
  _ = @survey.acceptances.swap_remove(id)
  @withdraw_sign_off()
}

// Passing none ends it.
pub fn Sail.set_acceptance(edit self, id: Int, acceptance: Acceptance?) {
  if acceptance is some(given) {
    @survey.acceptances[id] = given
  } else {
    _ = @survey.acceptances.swap_remove(id)
  }

  @withdraw_sign_off()
}

// A measurement that has gone takes its number with it, and one that's new, or is now a different
// length, starts with none. One that's only reworded loses just its mark. An acceptance goes with
// its mark or its range.
pub fn Sail.set_sheet(edit self, sheet: Sheet) {
  claim sail_rules.leaves_owners_part(old self, self)
  claim sail_rules.confirms_only_close_readings(old self, self)
  claim sail_rules.keeps_numbers_in_place(old self, self)
  claim sail_rules.has_no_stray_numbers(self)
  claim sail_rules.gives_no_acceptance(old self, self)
  claim if sail_rules.has_no_stale_acceptances(old self) {
    sail_rules.has_no_stale_acceptances(self)
  }

  claim identical(@survey.sheet, sheet)
  claim identical(@stage, if old @stage is :signed(_) { Stage.measuring } else { old @stage })
  claim identical(self, Sail { ..old self, survey: @survey, confirmed: @confirmed, stage: @stage })

  @survey.numbers.retain((id, _) => sheet.asks_same_length(@survey.sheet, id))
  @confirmed.retain(id => {
    sheet.asks_same_length(@survey.sheet, id)
      and sheet.instructions(id) == @survey.sheet.instructions(id)
  })

  @survey.acceptances.retain(
    (id, given) => @confirmed.has(id) and sheet.ranges.get(id) == given.range
  )
  @survey.sheet = sheet
  @withdraw_sign_off()
}

pub data SailIndexes { boat: store.Index<Text> }

pub SailIndexes is store.Indexes<Text, Private<Sail>> {
  fn add_keys(edit self, _id: Text, stored: Private<Sail>) {
    boat_id = copy stored.read_for_index(@boat).boat_id
    @boat.add(boat_id)
  }
}
