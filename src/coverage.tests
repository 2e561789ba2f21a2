import ./plan { Container }

// Few numbers, so that generated checks often meet generated bays.
type Number = Int where 0 <= it <= 5

test "a bay is named exactly when its cargo is due a check that isn't listed" (
  is_dangerous: Map<Number, List<Bool>>,
  listed: List<(Kind, Number)>,
) {
  bays = is_dangerous.map((number, cargo) => {
    containers = cargo.map(has_class => Container {
      id: "A",
      row: 1,
      tier: 82,
      weight_kg: 9,
      hazard_classes: if has_class { ["3"] } else { [] },
    })

    Bay { number, containers }
  })

  checks = listed.map(((kind, bay)) => Check { id: "a", kind, bay, needs: [] })
  for kind in Kind.all {
    var expected = List<Int>()
    for number in 0..=5 {
      cargo = is_dangerous.get(number) else continue
      is_needed = if kind is :segregation { cargo.has(true) } else { cargo.size > 0 }
      if is_needed and not listed.has((kind, number)) { expected.push(number) }
    }

    expect unchecked_bays(Plan { vessel: "Petrel", bays }, Checklist { checks }, kind) == expected
  }
}
