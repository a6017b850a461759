// Kinds of refrigerant. Any designation is accepted, so a new blend needs no change here.

const max_name_size = 40

// A refrigerant's designation as someone typed it, such as "R-410A" or "r1234ze(E)".
pub type GasName = Text
  where it.size <= max_name_size and is_designation(it), "must be a designation such as R-410A"

fn is_designation(name: Str) -> Bool {
  name.bytes.any(byte => byte.is_digit())
    and name.bytes.all(byte => byte.is_digit() or byte.is_letter() or "-() ".has(byte))
}

// The one spelling by which a gas is stored and compared. Changing it takes a migration.
pub fn standard_spelling(name: GasName) -> Text {
  plain = name.replace("-", "").replace(" ", "").upper_ascii()
  at = plain.bytes.find_where(byte => byte.is_digit()) else panic("every name has a digit")
  if plain[..at] is "" | "CFC" | "HCFC" | "HFC" | "HFO" | "HC" { "R{plain[at..]}" } else { plain }
}

// A name that could be sent for a saved gas. A PATCH that leaves the gas alone needs one to start
// from, and the saved spelling may be too long for a GasName by the R that was added to it. So that
// R is taken off, and `standard_spelling` puts it back when the correction is saved.
pub fn sendable_name(spelling: Str) -> GasName {
  if spelling.size > max_name_size { spelling.trim_prefix("R") } else { spelling }
}

expect standard_spelling("r-410a") == "R410A" and standard_spelling("R 410A") == "R410A"
expect standard_spelling("R-1234ze(E)") != standard_spelling("R-1234ze(Z)")
expect standard_spelling(sendable_name("R" + "2".repeat(40))) == "R" + "2".repeat(40)
expect GasName.of("-") is none and GasName.of("R–22") is none
