// The sheets that a sailmaker can start from. Their tolerances are in millimeters.
import ../share/length { Units }
import ../share/rig { Landmark, Span }
import ../share/sheet {
  CheckDetails, CheckKind, Instructions, MeasurementDetails, Sheet, Title, Tolerance,
}

pub table StandardSheet | label: Str {
  mainsail              | "Mainsail"
  headsail              | "Jib or genoa"
  spinnaker             | "Asymmetric spinnaker"
  blank                 | "A blank sheet"
}

pub fn build(standard: StandardSheet, units: Units) -> Sheet {
  var built = Sheet { units: :metric }
  match standard {
    :mainsail => mainsail(edit built)
    :headsail => headsail(edit built)
    :spinnaker => spinnaker(edit built)
    :blank => {}
  }

  built.in_units(units)
}

fn mainsail(edit to: Sheet) {
  mast = measure(
    edit to,
    "Masthead to deck",
    :masthead,
    :mast_foot,
    "Shackle the tape to the main halyard, with a light line to pull it down again. Hoist it as far as it goes, and read it at the deck behind the mast.",
  )
  luff = measure(
    edit to,
    "Luff",
    :masthead,
    :gooseneck,
    "With the tape fully hoisted on the main halyard, read it at the top of the boom, beside the mast.",
  )
  leech = measure(
    edit to,
    "Leech",
    :masthead,
    :boom_band,
    "Set the boom square to the mast. With the tape fully hoisted, read it at the inner edge of the boom's black band.",
  )
  height = measure(
    edit to,
    "Boom height",
    :gooseneck,
    :mast_foot,
    "Measure from the top of the boom, beside the mast, straight down to the deck.",
  )
  foot = measure(
    edit to,
    "Foot",
    :gooseneck,
    :boom_band,
    "Measure along the boom, from the back of the mast to the inner edge of the black band.",
  )
  overhang = measure(
    edit to,
    "Band to boom end",
    :boom_band,
    :boom_end,
    "Measure from the inner edge of the black band to the very end of the boom.",
  )
  boom = measure(
    edit to,
    "Boom length",
    :gooseneck,
    :boom_end,
    "Measure from the back of the mast to the very end of the boom, in one pull.",
  )
  clearance = measure(
    edit to,
    "Mast to backstay",
    :gooseneck,
    :backstay,
    "Center the boom. Measure along its top, from the back of the mast to the backstay.",
  )

  compare(edit to, "Up the mast", [luff, height], :adds_up, mast, 20)
  compare(edit to, "Along the boom", [foot, overhang], :adds_up, boom, 10)
  compare(edit to, "Mainsail triangle", [luff, foot], :right_angle, leech, 60)
  compare(edit to, "Boom clears the backstay", [boom], :fits_within, clearance, 0)
}

fn headsail(edit to: Sheet) {
  height = measure(
    edit to,
    "Halyard to deck",
    :halyard_exit,
    :mast_foot,
    "Shackle the tape to the jib halyard, with a light line to pull it down again. Hoist it as far as it goes, and read it in front of the mast, level with the stemhead.",
  )
  forestay = measure(
    edit to,
    "Forestay",
    :halyard_exit,
    :stemhead,
    "With the tape fully hoisted on the jib halyard, read it at the forestay's pin on the stemhead.",
  )
  luff = measure(
    edit to,
    "Longest luff",
    :halyard_exit,
    :furling_drum,
    "With the tape fully hoisted, read it at the tack shackle on the furling drum.",
  )
  drum = measure(
    edit to,
    "Drum height",
    :furling_drum,
    :stemhead,
    "Measure along the forestay, from the tack shackle down to the pin.",
  )
  base = measure(
    edit to,
    "Mast to stemhead",
    :mast_foot,
    :stemhead,
    "Keep the tape level, and measure from the front of the mast to the forestay's pin.",
  )
  front = measure(
    edit to,
    "Stemhead to track",
    :stemhead,
    :track_front,
    "Measure in a straight line from the forestay's pin to the front of the sheet track.",
  )
  track = measure(
    edit to,
    "Track length",
    :track_front,
    :track_back,
    "Measure the sheet track from one end stop to the other.",
  )
  back = measure(
    edit to,
    "Stemhead to back of track",
    :stemhead,
    :track_back,
    "Measure in a straight line from the forestay's pin to the back of the sheet track.",
  )

  compare(edit to, "Down the forestay", [luff, drum], :adds_up, forestay, 20)
  compare(edit to, "Foretriangle", [height, base], :right_angle, forestay, 150)
  compare(edit to, "Along the deck", [front, track], :adds_up, back, 50)
}

fn spinnaker(edit to: Sheet) {
  height = measure(
    edit to,
    "Halyard to deck",
    :masthead,
    :mast_foot,
    "Shackle the tape to the spinnaker halyard, with a light line to pull it down again. Hoist it as far as it goes, and read it beside the mast, level with the stemhead.",
  )
  luff = measure(
    edit to,
    "Halyard to bowsprit",
    :masthead,
    :bowsprit,
    "Run the bowsprit all the way out. With the tape fully hoisted, read it at the tack fitting.",
  )
  leech = measure(
    edit to,
    "Halyard to sheet block",
    :masthead,
    :sheet_block,
    "With the tape fully hoisted, take it outside the shrouds and read it at the sheet block.",
  )
  base = measure(
    edit to,
    "Mast to stemhead",
    :mast_foot,
    :stemhead,
    "Keep the tape level, and measure from the front of the mast to the forestay's pin.",
  )
  sprit = measure(
    edit to,
    "Bowsprit",
    :stemhead,
    :bowsprit,
    "Measure from the forestay's pin to the tack fitting at the end of the bowsprit.",
  )
  reach = measure(
    edit to,
    "Mast to bowsprit end",
    :mast_foot,
    :bowsprit,
    "Keep the tape level, and measure from the front of the mast to the tack fitting, in one pull.",
  )
  aft = measure(
    edit to,
    "Mast to sheet block",
    :mast_foot,
    :sheet_block,
    "Keep the tape level, and measure from the mast to the sheet block.",
  )

  compare(edit to, "Out to the bow", [base, sprit], :adds_up, reach, 20)
  compare(edit to, "Luff triangle", [height, reach], :right_angle, luff, 150)
  compare(edit to, "Leech triangle", [height, aft], :right_angle, leech, 250)
}

fn measure(
  edit to: Sheet,
  name: Title,
  start: Landmark,
  end: Landmark,
  instructions: Instructions,
) -> Int {
  to.add_measurement(MeasurementDetails { name, instructions, span: Span { start, end } })
}

fn compare(
  edit to: Sheet,
  name: Title,
  parts: List<Int>,
  kind: CheckKind,
  whole: Int,
  tolerance: Tolerance,
) {
  to.add_check(CheckDetails { name, kind, parts, whole, tolerance })
}
