// How the report writes a temperature.

// Without rounding first, a plate that has settled at 0 C could show as -0.00.
pub fn text(temperature: F64) -> Text { temperature.round_to(2).to_fixed(2) }

expect text(-1e-15) == "0.00" and text(-0.006) == "-0.01" and text(21.5) == "21.50"
