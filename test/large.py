#!/usr/bin/env python3
# Runs a large year through the built program, and checks the rules on the JSON that it prints.
import json
import os
import random
import subprocess
from decimal import Decimal

SALES, CONTRACTS = 500_000, 10_000

rng = random.Random(1)
prices = {f"p{n}": rng.randint(10, 2000) for n in range(300)}
names = list(prices)
bundles = [(rng.sample(names, rng.randint(2, 4)), rng.randint(50, 85)) for _ in range(200)]


def write_policy():
    products = {name: {"team": f"t{n % 7}", "floor_percent": n % 60} for n, name in enumerate(names)}
    with open("policy.json", "w") as out:
        json.dump({"period": {"from": "2026-01-01", "to": "2026-12-31"}, "products": products}, out)


def write_sales():
    with open("sales.csv", "w") as out:
        out.write("sale,date,product,quantity,amount\n")
        for sale in range(SALES):
            products, percent = rng.choice(bundles) if sale % 2 else ([rng.choice(names)], 100)
            quantity = rng.randint(1, 500)
            for name in products:
                cents = prices[name] * quantity * (percent + rng.randint(-4, 4))
                out.write(f"S{sale},2026-06-01,{name},{quantity},{Decimal(cents) / 100}\n")


def draw_contract(number):
    quantity = rng.randint(1, 500)
    lines = []
    for name in rng.choice(bundles)[0] + rng.choice(bundles)[0] + rng.sample(names, 2):
        amount = prices[name] * quantity
        cost = amount * rng.choice([0, 0, 60, 110]) // 100
        lines.append(dict(product=name, quantity=quantity, amount=amount, third_party_cost=cost))

    total = sum(line["amount"] for line in lines)
    discount = rng.randint(0, total * 2 // 3)
    return dict(id=f"R{number}", price=total - discount, discount=discount, lines=lines)


def split_first_line(contract):
    line = contract["lines"][0]
    if line["quantity"] == 1:
        return

    part = dict(
        quantity=rng.randint(1, line["quantity"] - 1),
        amount=rng.randint(0, line["amount"]),
        third_party_cost=rng.randint(0, line["third_party_cost"]),
    )
    for field in part:
        line[field] -= part[field]
    contract["lines"].append(dict(part, product=line["product"]))


def checked_revenues(contract, finding):
    if "needs_review" in finding:
        floors = sum(product["floor"] for product in finding["needs_review"]["products"])
        assert floors > contract["price"], contract
        return None

    products = finding["allocated"]["products"]
    assert sum(product["revenue"] for product in products) == contract["price"], contract
    for product in products:
        lines = [line for line in contract["lines"] if line["product"] == product["product"]]
        quoted = sum(line["amount"] - line.get("discount", 0) for line in lines)
        steps = sum(step["amount"] for step in product["adjustments"])
        assert product["revenue"] >= sum(line["third_party_cost"] for line in lines), contract
        assert product["revenue"] == quoted + steps, contract

    return {product["product"]: product["revenue"] for product in products}


def allocate(contracts):
    with open("contracts.json", "w") as out:
        json.dump(contracts, out)

    arguments = "allocate contracts.json --policy policy.json --sales sales.csv --json".split()
    run = subprocess.run([os.environ["PROGRAM"], *arguments], stdout=subprocess.PIPE)
    assert run.returncode == 1, "some of these deals can't cover their floors"
    statements = json.loads(run.stdout, parse_float=Decimal)
    assert len(statements) == len(contracts)
    return [checked_revenues(each, shown["finding"]) for each, shown in zip(contracts, statements)]


write_policy()
write_sales()
contracts = [draw_contract(number) for number in range(CONTRACTS)]
before = allocate(contracts)
assert before.count(None) < CONTRACTS // 2

for contract in contracts:
    rng.shuffle(contract["lines"])
    contract["lines"][0]["discount"] = contract.pop("discount")
assert allocate(contracts) == before

for contract in contracts:
    split_first_line(contract)
assert allocate(contracts) == before
