// The places on a boat that a tape is stretched between.

pub table Landmark | label: Str {
  masthead         | "Masthead"
  halyard_exit     | "Halyard exit"
  gooseneck        | "Gooseneck"
  mast_foot        | "Mast at deck"
  boom_band        | "Black band"
  boom_end         | "Boom end"
  backstay         | "Backstay"
  stemhead         | "Stemhead"
  furling_drum     | "Furling drum"
  bowsprit         | "Bowsprit end"
  track_front      | "Front of track"
  track_back       | "Back of track"
  sheet_block      | "Sheet block"
}

pub data Span { start: Landmark = :masthead, end: Landmark = :mast_foot }
