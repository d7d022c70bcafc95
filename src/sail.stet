// A sail, as it's saved.
import time
import server/private_rows { Private }
import server/store
import ../share/asking { to_decide }
import ../share/length { Length }
import ../share/sheet { Sheet, Title }
import ../share/survey { Acceptance, Survey }
import ./boat { BoatDetails }
import ./sail_rules

pub data SailDetails { name: Title, due: time.Date? = none }

// A sign-off has its own copy of what was signed, so it can't come to mean other numbers.
pub data SignOff { at: Moment, survey: Survey }

// A boat or a person can be renamed at any time, so a cut has its own copy of what they were
// called.
pub data CutNames { boat: BoatDetails, owner: Text, sailmaker: Text, cut_by: Text }

// `names` is none only if the sail was cut by a release that didn't save them.
pub data Cutting { at: Moment, sailmaker_id: Text, sign_off: SignOff, names: CutNames? = none }

// A draft hasn't been sent to the owner, who can't see it.
pub type Stage = draft | measuring | signed(SignOff) | cut(Cutting)

pub data Sail {
  boat_id: Text,
  sailmaker_id: Text,  // who started it
  details: SailDetails,
  survey: Survey,
  same_twice: List<Int> = [],  // the measurements whose last two readings were close
  stage: Stage = :draft,
}

// The field had another name when it was first saved.
pub Sail is store.Row { same_twice as "confirmed" }

pub fn Sail.sign_off(self) -> SignOff? {
  // The rules all go by this, so only these claims would notice a mistake in it.
  claim if @stage is :signed(given) { result == given }
  claim if @stage is :cut(cutting) { result == cutting.sign_off }
  claim (result is none) == (@stage is :draft | :measuring)

  match @stage {
    :draft | :measuring => none
    :signed(sign_off) => sign_off
    :cut(cutting) => cutting.sign_off
  }
}

pub fn Sail.cut_names(self) -> CutNames? {
  claim result == if @stage is :cut(cutting) { cutting.names } else { none }

  :cut(cutting) = @stage else return none
  cutting.names
}

pub fn Sail.awaits_loft(self) -> Bool { not to_decide(@survey, @same_twice).is_empty() }

fn Sail.withdraw_sign_off(edit self) {
  if @stage is :signed(_) { @stage = :measuring }
}

pub fn Sail.set_same_twice(edit self, id: Int) {
  claim @same_twice.has(id) and identical(self, Sail { ..old self, same_twice: @same_twice })

  if not @same_twice.has(id) { @same_twice.push(id) }
}

// Passing none clears it.
pub fn Sail.set_number(edit self, id: Int, length: Length?) {
  claim @survey.numbers.get(id) == length and not @same_twice.has(id) and @stage is not :signed(_)
  claim identical(@stage, if old @stage is :signed(_) { Stage.measuring } else { old @stage })
  claim identical(self, Sail {
    ..old self,
    survey: @survey,
    same_twice: @same_twice,
    stage: @stage,
  })

  claim identical(@survey.sheet, old @survey.sheet)
  claim every other: Int {
    other == id or @survey.numbers.get(other) == (old @survey.numbers).get(other)
  }

  claim sail_rules.leaves_sheet_and_cut(old self, self)
  claim sail_rules.only_close_is_same_twice(old self, self)
  claim sail_rules.gives_no_acceptance(old self, self)
  claim if (old @survey.numbers).get(id) != length { sail_rules.leaves_acceptances(old self, self) }
  claim if sail_rules.acceptance_ends_with_its_number(old self) {
    sail_rules.acceptance_ends_with_its_number(self)
  }

  claim if sail_rules.numbers_are_on_the_sheet(old self) and @survey.sheet.has_measurement(id) {
    sail_rules.numbers_are_on_the_sheet(self)
  }

  if length is some(number) {
    @survey.numbers[id] = number
  } else {
    _ = @survey.numbers.swap_remove(id)
  }

  @same_twice.retain(other => other != id)
  _ = @survey.acceptances.swap_remove(id)
  @withdraw_sign_off()
}

// Passing none ends it.
pub fn Sail.set_acceptance(edit self, id: Int, acceptance: Acceptance?) {
  if acceptance is some(given) {
    @survey.acceptances[id] = given
  } else {
    _ = @survey.acceptances.swap_remove(id)
  }

  @withdraw_sign_off()
}

// A measurement that has gone takes its number with it, and one that's new, or is now a different
// length, starts with none. One that's only reworded loses just its "Same twice". An acceptance
// goes with that, or with its range.
pub fn Sail.set_sheet(edit self, sheet: Sheet) {
  claim sail_rules.leaves_numbers_and_sign_off(old self, self)
  claim sail_rules.only_close_is_same_twice(old self, self)
  claim sail_rules.number_keeps_name_and_place(old self, self)
  claim sail_rules.numbers_are_on_the_sheet(self)
  claim sail_rules.gives_no_acceptance(old self, self)
  claim if sail_rules.acceptance_ends_with_its_number(old self) {
    sail_rules.acceptance_ends_with_its_number(self)
  }

  claim identical(@survey.sheet, sheet)
  claim identical(@stage, if old @stage is :signed(_) { Stage.measuring } else { old @stage })
  claim identical(self, Sail {
    ..old self,
    survey: @survey,
    same_twice: @same_twice,
    stage: @stage,
  })

  @survey.numbers.retain((id, _) => sheet.asks_same_length(@survey.sheet, id))
  @same_twice.retain(id => {
    sheet.asks_same_length(@survey.sheet, id)
      and sheet.instructions(id) == @survey.sheet.instructions(id)
  })

  @survey.acceptances.retain(
    (id, given) => @same_twice.has(id) and sheet.ranges.get(id) == given.range
  )
  @survey.sheet = sheet
  @withdraw_sign_off()
}

pub data SailIndexes { boat: store.Index<Text> }

pub SailIndexes is store.Indexes<Text, Private<Sail>> {
  fn add_keys(edit self, _id: Text, stored: Private<Sail>) {
    boat_id = copy stored.read_for_index(@boat).boat_id
    @boat.add(boat_id)
  }
}
