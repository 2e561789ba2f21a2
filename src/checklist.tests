import ./helpers { one_bay_plan }

fn entry(id: Name, take needs: List<Name> = []) -> Entry {
  Entry { id, kind: :lashing, bay: 2, needs }
}

fn parse_entries(take checks: List<Entry>) -> Checklist {
  parse(json.encode(ChecksFile { checks }), one_bay_plan())
}

test "checks keep their order, except that prerequisites move ahead" {
  list = parse_entries([entry("z"), entry("a", ["m", "z"]), entry("b"), entry("m")])
  expect list.checks.map(check => check.id) == ["z", "m", "a", "b"]
  expect list.checks[2].needs == [1, 0]
}

test "checks that can't be run as written are refused" {
  expect parse_entries([]) fails ChecklistError.no_checks
  expect parse_entries([entry("a"), entry("a")]) fails ChecklistError.repeated_id("a")
  expect parse_entries([entry("a", ["b"])]) fails ChecklistError.unknown_prerequisite("a", "b")
  expect parse_entries([Entry { ..entry("a"), bay: 6 }]) fails ChecklistError.unknown_bay("a", 6)
}

test "a cycle is refused, and only the checks on it are named" {
  expect parse_entries([entry("a", ["a"])]) fails ChecklistError.cycle(["a"])
  expect parse_entries([
    entry("a", ["b"]),
    entry("b", ["c"]),
    entry("c", ["b"]),
  ]) fails ChecklistError.cycle(["b", "c"])
}

test "a refusal says what to mend" {
  (problem, message) = each(
    (ChecklistError.no_checks, "there are no checks"),
    (:repeated_id("a"), "check a is listed twice"),
    (:unknown_bay("a", 6), "check a is for bay 6, which isn't in the plan"),
    (:unknown_prerequisite("a", "b"), "check a needs b, which isn't listed"),
    (:cycle(["a", "b"]), "prerequisites form a cycle: a needs b needs a"),
  )
  expect "{problem}" == message
}

test "an unknown kind or field is refused" {
  source = each(
    `{"checks": [{"id": "a", "kind": "stability", "bay": 2}]}`,
    `{"checks": [{"id": "a", "kind": "lashing", "bay": 2, "need": ["b"]}]}`,
  )
  expect parse(source, one_bay_plan()) fails json.Error { .. }
}

// There are few checks, so that the generated prerequisites often form chains and cycles.
type FewChecks = Int where 0 <= it < 6

test "each check keeps its prerequisites, or a real cycle is named" (
  edges: List<(FewChecks, FewChecks)>,
) {
  var entries = List.filled_by(6, index => entry("{index}"))
  for (index, need) in edges { entries[index].needs.push("{need}") }
  written = Map.of(entries, each_entry => (Text(each_entry.id), each_entry.needs))

  list = parse_entries(entries) catch ChecklistError.cycle(ids) {
    for at, id in ids {
      expect written.get(id) is some(needs) and needs.any(need => need == ids[(at + 1) % ids.size])
    }

    return
  }

  expect list.checks.map(check => check.id).sorted() == ["0", "1", "2", "3", "4", "5"]
  for check in list.checks {
    expect written.get(check.id) == check.needs.map(need => list.checks[need].id)
  }
}
