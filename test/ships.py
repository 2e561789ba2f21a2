"""Large plans and their checks, which several scripts run. This isn't a script itself."""
from harness import check, save


def save_largest_ship():
    """24,000 containers, and two chains of 10,000 checks: one that runs and one that's skipped."""
    def container(bay, row, tier):
        weight_kg = 9000 if bay in (7, 31) else 3000
        classes = ["3"] if tier == 0 else []
        return dict(id=f"{bay}-{row}-{tier}", row=row, tier=tier, weight_kg=weight_kg, hazard_classes=classes)

    bays = [
        {"number": bay, "containers": [container(bay, row, tier) for row in range(24) for tier in range(20)]}
        for bay in range(50)
    ]
    kinds = ["stack_weight", "lashing", "segregation"]
    checks = [check(f"{kind}-{bay}", [], kind, bay) for bay in range(50) for kind in kinds]
    checks += [check("skipped-0", [each["id"] for each in checks]), check("run-0")]
    for chain in ["skipped", "run"]:
        checks += [check(f"{chain}-{n}", [f"{chain}-{n - 1}"], bay=50) for n in range(1, 10000)]

    plan = save("plan", {"vessel": "Giant", "bays": bays + [{"number": 50, "containers": []}]})
    return plan, save("checks", {"checks": checks}), "failed (10148 passed, 2 failed, 10000 skipped)"


def save_dangerous_ship(containers_per_bay, checks_per_bay):
    """50 bays of dangerous goods, whose segregation checks all become ready when `gate` passes."""
    def container(bay, n):
        return dict(id=f"PTRU{bay:02}{n:05}", row=n // 20, tier=n % 20, weight_kg=3000, hazard_classes=["3"])

    bays = [{"number": bay, "containers": [container(bay, n) for n in range(containers_per_bay)]} for bay in range(50)]
    checks = [check(f"g{bay}-{n}", ["gate"], "segregation", bay) for bay in range(50) for n in range(checks_per_bay)]
    return save("plan", {"vessel": "Giant", "bays": bays}), save("checks", {"checks": [check("gate", bay=0), *checks]})
