#!/usr/bin/env python3
"""Settles a large claim with the built program, and checks the figures as they're printed."""
import json
import os
import random
import re
import subprocess

ITEMS, CATEGORIES, POLICIES, REVISIONS = 10_000, 40, 8, 50

rng = random.Random(1)
categories = [f"category {n}" for n in range(CATEGORIES)]
policies = []
for n in range(POLICIES):
    covers = rng.sample(categories, 25)
    policies.append({
        "name": f"policy {n}",
        "order": 1 + n // 3,
        "covers": covers,
        "category_limits": {category: rng.randrange(200_000) for category in covers[:10]},
        "limit": rng.randrange(4_000_000),
        "deductible": rng.randrange(20_000),
        "absorbs_deductible": n % 2 == 0,
    })

costs = {f"item {n}": rng.randrange(500_000) for n in range(ITEMS)}
items = [
    {
        "name": name,
        "category": rng.choice(categories),
        "replacement_cost": cost / 100,
        "depreciation_percent": rng.randrange(60),
    }
    for name, cost in costs.items()
]
revisions = []
for n in range(REVISIONS):
    name = rng.choice(items)["name"]
    costs[name] = rng.randrange(500_000)
    revisions.append({"note": "quote", "changes": [{"name": name, "replacement_cost": costs[name] / 100}]})

uninsured = [name for name in categories if not any(name in policy["covers"] for policy in policies)]


def table(printed, title):
    """Returns the amounts in each row of a printed table, in cents, by the row's label."""
    block = next(block for block in printed.split("\n\n") if block.startswith(title))
    rows = [re.split(r"  +", line.strip()) for line in block.splitlines()[1:]]
    return {label: [int(re.sub("[,.]", "", cell)) for cell in cells] for label, *cells in rows}


def settle_and_check():
    """Returns the tables of who bears each item, and why."""
    with open("large.json", "w") as file:
        claim = {"event": "Flood", "policies": policies, "uninsured": uninsured, "items": items}
        json.dump(claim | {"revisions": revisions}, file)

    printed = subprocess.check_output([os.environ["PROGRAM"], "large.json"], text=True)
    bearers, reasons, payments = (table(printed, title) for title in ["WHO BEARS", "WHY THE CUSTOMER", "PAYMENTS"])
    for name, cost in costs.items():
        loss, *parts = bearers[name]
        assert loss == cost == sum(parts) and min(parts) >= 0, name
        assert sum(reasons[name]) == parts[-1], name

    total_paid = payments.pop("Total")
    payments.pop("Due if the rest is replaced", None)
    assert len(payments) == REVISIONS + 1
    for at, policy in enumerate(policies):
        paid = dict.fromkeys(categories, 0)
        for item in items:
            paid[item["category"]] += bearers[item["name"]][1 + at]

        for category, amount in paid.items():
            assert amount == bearers[f"All {category}"][1 + at]
            assert amount == 0 or category in policy["covers"]
        for category, limit in policy["category_limits"].items():
            assert paid[category] <= limit * 100
        assert 0 < sum(paid.values()) <= policy["limit"] * 100
        for_items = sum(paid.values())
        allowance = -(-for_items * policy.get("cleanup_percent", 0) // 100)
        owed = min(for_items + allowance, policy["limit"] * 100)
        assert owed == total_paid[at] == sum(row[at] for row in payments.values())

    _, withheld, absorbed, over_limit, _ = reasons["Total"]
    assert 0 < withheld + absorbed <= sum(policy["deductible"] for policy in policies) * 100
    assert over_limit > 0, "the claim is meant to reach some limits"
    return bearers, reasons


_, unreleased = settle_and_check()

# The same claim, with both kinds of policy in each order and every other item replaced.
for n, policy in enumerate(policies):
    policy["pays_replacement_cost"] = n % 3 == 1
for item in items[::2]:
    item["replaced_for"] = 5000

bearers, reasons = settle_and_check()
replacing = [policy for policy in policies if policy["pays_replacement_cost"]]
for item in items:
    name = item["name"]
    depreciation = unreleased[name][0]
    is_released = "replaced_for" in item and any(item["category"] in policy["covers"] for policy in replacing)
    assert reasons[name][0] == (0 if is_released else depreciation), name

    of_value = sum(paid for paid, policy in zip(bearers[name][1:], policies) if policy not in replacing)
    assert of_value <= costs[name] - depreciation, name

# The same again with clean-up allowances, which change no item's figures.
for n, policy in enumerate(policies):
    policy["cleanup_percent"] = 7 * n

assert settle_and_check() == (bearers, reasons)
