# Where the Refrigerant Goes

An HTTP service, on Postgres, that follows refrigerant between cylinders and campus cooling
equipment. SPEC.md is the brief, and NOTES.md has the rules.
