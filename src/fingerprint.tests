import web
import ./checklist { Check }

// A check on bay 2, and all that's around it.
data Setting { both: Services, stow_plan: Plan, check: Check }

fn setting(kind: Kind) -> Setting {
  plain = Container { id: "A", row: 1, tier: 82, weight_kg: 9 }
  fuel = Container { ..plain, id: "B", row: 2, hazard_classes: ["3", "8"] }
  bays: List<Bay> = [
    Bay { number: 2, containers: [plain, fuel] },
    Bay { number: 6, containers: [Container { ..plain, id: "C" }, Container { ..fuel, id: "D" }] },
    Bay {
      number: 10,
      containers: [Container { ..fuel, id: "E" }, Container { ..fuel, id: "F", row: 3 }],
    },
    Bay { number: 14, containers: [] },
    Bay { number: 18, containers: [] },
  ]
  both = Services {
    weight_lashing: web.site("https://weight.example"),
    dangerous_goods: web.site("https://goods.example"),
    timeout: 1s,
    max_attempts: 1,
  }

  Setting {
    both,
    stow_plan: Plan { vessel: "Petrel", bays },
    check: Check { id: "a", kind, bay: 2, needs: [] },
  }
}

fn Setting.fingerprint(self) -> Fingerprint {
  first = Check { id: "first", kind: :lashing, bay: 10, needs: [] }
  of_checks(@both, @stow_plan, Checklist { checks: [first, @check] })[1]
}

// The kinds of check whose question is new after this change.
fn renewed_by<E>(change: fn(edit Setting) fails E) -> List<Kind> {
  Kind.all.filter(kind => {
    var changed = setting(kind)
    change(edit changed)
    changed.fingerprint() != setting(kind).fingerprint()
  })
}

fn Container.alter(edit self, field: Int) {
  match field {
    0 => @id = "Z"
    1 => @row += 7
    2 => @tier += 2
    3 => @weight_kg += 1
    else => @hazard_classes.push("3")
  }
}

test "the vessel, the check and every field of its bay's containers make a question new" {
  expect renewed_by(it => it.stow_plan.vessel = "Fulmar") == Kind.all
  expect renewed_by(it => it.check.id = "b") == Kind.all
  expect renewed_by(it => it.check.kind = :lashing) == [:stack_weight, :segregation]

  (at, field) = (each(0..2), each(0..5))
  expect renewed_by(it => it.stow_plan.bays[0].containers[at].alter(field)) == Kind.all
}

test "two empty bays are different questions" {
  var one = setting(each(Kind.all))
  one.check.bay = 14
  expect one.fingerprint() != Setting { ..one, check: Check { ..one.check, bay: 18 } }.fingerprint()
}

test "of the other bays, only dangerous goods matter, and only to segregation" {
  field = each(0..5)
  expect renewed_by(it => it.stow_plan.bays[1].containers[1].alter(field)) == [:segregation]
  expect renewed_by(it => it.stow_plan.bays[1].number = 7) == [:segregation]
  expect renewed_by(it => it.stow_plan.bays[3].number = 15).is_empty()

  renewed = renewed_by(it => it.stow_plan.bays[1].containers[0].alter(field))
  expect if field == 4 { renewed == [:segregation] } else { renewed.is_empty() }
}

test "the order of things, the prerequisites and the options don't matter" {
  renewed = renewed_by(it => {
    it.check.needs = [0]
    it.both.timeout = 1m
    it.both.max_attempts = 9
    it.stow_plan.bays.reverse()
    for edit bay in it.stow_plan.bays {
      bay.containers.reverse()
      for edit container in bay.containers { container.hazard_classes.reverse() }
    }
  })

  expect renewed.is_empty()
}

test "every part of an address matters to its own service's checks, but a last slash doesn't" {
  address: Url = each(
    "http://goods.example",
    "https://other.example",
    "https://goods.example:444",
    "https://goods.example/v2",
    "https://goods.example/?key=sesame",
  )
  expect renewed_by(it => it.both.dangerous_goods = web.site(address)) == [:segregation]
  expect renewed_by(it => it.both.weight_lashing = web.site(address)) == [:stack_weight, :lashing]
  expect renewed_by(it => it.both.dangerous_goods = web.site("https://goods.example/")).is_empty()
}
