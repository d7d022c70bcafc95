// The units that a tape is marked in.

pub table Units | label: Str {
  metric        | "Meters"
  imperial      | "Feet and inches"
}
