// Kinds of refrigerant. Any designation is accepted, so a new blend needs no change here.

// A refrigerant's designation as someone typed it, such as "R-410A" or "r1234ze(E)".
pub type GasName = Text
  where it.size <= 40 and is_designation(it), "must be a designation such as R-410A"

fn is_designation(name: Str) -> Bool {
  name.bytes.any(byte => byte.is_digit())
    and name.bytes.all(byte => byte.is_digit() or byte.is_letter() or "-() ".has(byte))
}

// The one spelling by which a gas is stored and compared.
pub fn standard_spelling(name: GasName) -> Text {
  name.replace("-", "").replace(" ", "").upper_ascii()
}

expect standard_spelling("r-410a") == "R410A" and standard_spelling("R 410A") == "R410A"
expect standard_spelling("R-1234ze(E)") != standard_spelling("R-1234ze(Z)")
expect GasName.of("-") is none and GasName.of("R–22") is none
