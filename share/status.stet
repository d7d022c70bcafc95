// Where a sail has got to, as both the loft and the owner are told.

pub table Status | label: Str {
  draft          | "Draft"
  measuring      | "Being measured"
  failing        | "Checks failing"
  deciding       | "Loft to decide"
  agreed         | "Ready to sign off"
  signed         | "Signed off"
  cut            | "Cut"
}
