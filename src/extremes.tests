// The ledger has to balance for every design that's accepted, however far apart its numbers are.
import random { Rng }
import ./design { Design, Method }
import ./grid { Side }
import ./ledger { Ledger }
import ./samples { has_only_cutouts }
import ./simulation { StepTooLong }
import ./study { Study }

// Half of these are at an end of the allowed range.
fn size(edit rng: Rng) -> Text { "1e{rng.between(-24, 24).clamp(-12, 12)}" }

// There are few of these, so that edges are often at the same temperature, or very nearly.
fn temperature(edit rng: Rng) -> F64 {
  [-273.15, 0.0, 1e-11, 20.0, 99.9, 99.9001, 1e12][rng.below(7)]
}

fn extreme_text(seed: u32, method: Method) -> Text {
  var rng = random.new(seed)
  exponent = rng.between(-9, 8)
  var text = """
    cell {size(edit rng)} {size(edit rng)}
    thickness {size(edit rng)}
    start {temperature(edit rng)}
    heater H chip of A
    cutout .
    method {method.name}
    step 1e{exponent}
    until {rng.between(1, 9)}e{exponent}

    """
  for letter in ["A", "B"] {
    text.add("material {letter} {letter} conductivity {size(edit rng)} density {size(edit rng)} ")
    text.add("specific-heat {size(edit rng)}\n")
  }

  (rows, columns) = (rng.between(1, 4), rng.between(1, 4))
  var letters = List.filled_by(rows * columns, _ => "AABH."[rng.below(5)])
  letters[rng.below(letters.size)] = 'H'
  map = letters.chunks(columns).map(row => row.utf8_lossy())
  for side in Side.all {
    if has_only_cutouts(side, map) { continue }
    match rng.below(3) {
      0 => text.add("edge {side.name} held {temperature(edit rng)}\n")
      1 => text.add("edge {side.name} air {temperature(edit rng)} film {size(edit rng)}\n")
      else => {}
    }
  }

  if rng.chance(0.5) { text.add("power H {size(edit rng)} at 0\n") }

  text + "map\n" + map.join("\n")
}

// Adds a few faces and a rim, leaving out any that would do nothing.
fn with_faces_and_rim(seed: u32, take text: Text) -> Text {
  var rng = random.new(seed)
  for (place, scope) in [
    ("face back", "in H"),
    ("face back", ""),
    ("face front", ""),
    ("rim .", ""),
  ] {
    condition = match rng.below(3) {
      0 => "held {temperature(edit rng)}"
      1 => "air {temperature(edit rng)} film {size(edit rng)}"
      else => "insulated"
    }

    longer = "{place} {condition} {scope}\n{text}"
    _ = Design.read(longer) catch mistake {
      expect mistake.line == 1 and mistake.message.contains("nothing")
      continue
    }

    text = longer
  }

  text
}

// Changes each film a few times, at any scale of time.
fn with_fans(seed: u32, text: Str) -> Text {
  var rng = random.new(seed)
  text.lines()
    .map(line => {
      (before, some(after)) = line.cut_text(" film ") else return "{line}"
      (first, scope) = after.cut(' ')
      var changes = ""
      for exponent in -9..=8 {
        if rng.chance(0.3) {
          changes.add(" then {size(edit rng)} at {rng.between(1, 9)}e{exponent}")
        }
      }

      "{before} film {first}{changes} {scope else ""}"
    })
    .join("\n")
}

fn is_balanced(ledger: Ledger) -> Bool {
  total = ledger.added() + ledger.lost()
  total.is_finite() and ledger.imbalance().abs() <= 1e-9 * total
}

test "the ledger balances to a billionth, over the whole range of sizes" (
  seed: u32,
  cooling_seed: u32,
  method: Method,
) {
  plain = extreme_text(seed, method)
  steady = if each(false, true) { with_faces_and_rim(cooling_seed, plain) } else { plain }
  text = if each(false, true) { with_fans(cooling_seed, steady) } else { steady }
  study = Study.run(Design.read(text)) catch StepTooLong(_) {
    expect method is :explicit
    return
  }

  expect is_balanced(study.ledger)
}

// With no edges, nothing larger can hide the heater's energy.
test "a heater's energy is all stored, however weak it is, unless its power is refused" (
  seed: u32,
  method: Method,
) {
  var rng = random.new(seed)
  exponent = if rng.chance(0.5) { rng.between(-14, -10) } else { rng.between(-400, 12) }
  pulse = if rng.chance(0.5) { "power H 0 at 1e-9\n" } else { "" }
  whole = extreme_text(seed, method)
  others = whole.lines().filter(line => {
    not line.starts_with("edge") and not line.starts_with("power")
  })

  text = "power H 1e{exponent} at 0\n{pulse}{others.join("\n")}"
  design = Design.read(text) catch mistake {
    expect exponent < -12 and mistake.line == 1
    return
  }

  study = Study.run(design) catch StepTooLong(_) {
    expect method is :explicit
    return
  }

  expect study.ledger.stored() > 0.0 and is_balanced(study.ledger)
  expect exponent >= -12
}

// The air takes 1e-12 W/K from each of two cells, which are at 1e12 degrees for a millisecond.
test "a trickle of heat through a plate that's at its edge's temperature is counted" {
  text = """
    cell 1e-12
    thickness 1e12
    start -273.15
    material A alloy conductivity 1e12 density 1e-12 specific-heat 9.15e-9
    material B foam conductivity 1e-12 density 0.0491 specific-heat 1.02e-11
    cutout .
    edge right held 1e12
    edge bottom air -273.15 film 1e-12
    method implicit
    step 1e-3
    until 1e-3
    map
    .AA
    BAA
    A.B
    """
  ledger = Study.run(Design.read(text)).ledger
  expect is_balanced(ledger) and ledger.added().is_near(0.002, 1e-11)
}
