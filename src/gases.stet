// Kinds of refrigerant. Any designation is accepted, so a new blend needs no change here.

const max_name_size = 40

// A refrigerant's designation as someone typed it, such as "R-410A" or "r1234ze(E)".
pub type GasName = Text
  where it.size <= max_name_size and is_designation(it), "must be a designation such as R-410A"

fn is_designation(name: Str) -> Bool {
  name.bytes.any(byte => byte.is_digit())
    and name.bytes.all(byte => byte.is_digit() or byte.is_letter() or "-() ".has(byte))
}

// The one spelling by which a gas is stored and compared. Changing it takes a migration.
pub fn standard_spelling(name: GasName) -> Text {
  plain = name.replace("-", "").replace(" ", "").upper_ascii()
  at = plain.bytes.find_where(byte => byte.is_digit()) else panic("every name has a digit")
  if plain[..at] is "" | "CFC" | "HCFC" | "HFC" | "HFO" | "HC" { "R{plain[at..]}" } else { plain }
}

// A name with that standard spelling, which may itself be too long for one by the R that was added.
pub fn name_for(spelling: Str) -> GasName {
  if spelling.size > max_name_size { spelling.trim_prefix("R") } else { spelling }
}

expect standard_spelling("r-410a") == "R410A" and standard_spelling("R 410A") == "R410A"
expect standard_spelling("R-1234ze(E)") != standard_spelling("R-1234ze(Z)")
expect GasName.of("-") is none and GasName.of("R–22") is none
