# clinics
A library that chooses where mobile clinics should stop, for a planning program in Rust. SPEC.md describes it.
