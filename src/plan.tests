fn container(id: Name, row: Position, tier: Position) -> Container {
  Container { id, row, tier, weight_kg: 20_000 }
}

fn plan_json(take bays: List<Bay>) -> Text { json.encode(Plan { vessel: "Petrel", bays }) }

fn with_container(container_json: Str) -> Text {
  `{"vessel": "Petrel", "bays": [{"number": 2, "containers": [` + container_json + "]}]}"
}

test "a plan is read bay by bay" {
  plan = parse(
    with_container(`{"id": "A", "row": 0, "tier": 82, "weight_kg": 9, "hazard_classes": ["3"]}`)
  )
  expect plan.bay(2) is some(bay)
    and bay.containers
      == [Container { id: "A", row: 0, tier: 82, weight_kg: 9, hazard_classes: ["3"] }]
  expect plan.bay(6) is none
}

test "a container with a wrong, missing or misspelled field is refused" {
  container_json = each(
    `{"id": "A", "row": 0, "tier": 82, "weight_kg": 0}`,
    `{"id": "A", "row": -1, "tier": 82, "weight_kg": 9}`,
    `{"id": "A", "row": 0, "tier": 82}`,
    `{"id": " ", "row": 0, "tier": 82, "weight_kg": 9}`,
    `{"id": "A\nB", "row": 0, "tier": 82, "weight_kg": 9}`,
    `{"id": "A", "row": 0, "tier": 82, "weight_kg": 9, "hazard_class": ["3"]}`,
  )
  expect parse(with_container(container_json)) fails json.Error { .. }
}

test "a bay or a container can't be listed twice" {
  bay = Bay { number: 2, containers: [container("A", 1, 82)] }
  expect parse(plan_json([bay, Bay { number: 2, containers: [] }])) fails PlanError.repeated_bay(2)
  expect parse(plan_json([bay, Bay { ..bay, number: 6 }])) fails PlanError.repeated_container("A")
}

test "two containers can have the same row and tier only in different bays" {
  (a, b) = (container("A", 1, 82), container("B", 1, 82))
  apart = plan_json([Bay { number: 2, containers: [a] }, Bay { number: 6, containers: [b] }])
  expect parse(apart).bays.size == 2

  together = plan_json([Bay { number: 2, containers: [a, b] }])
  expect parse(together) fails PlanError.shared_slot("A", "B")
}

test "a refusal says what to mend" {
  expect "{PlanError.repeated_bay(2)}" == "bay 2 is listed twice"
  expect "{PlanError.repeated_container("A")}" == "container A is listed twice"
  expect "{PlanError.shared_slot("A", "B")}" == "containers A and B are in the same slot"
}
