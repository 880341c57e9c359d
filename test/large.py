#!/usr/bin/env python3
# Runs a large year through the built program, and checks the rules on what it prints.
import json
import os
import random
import subprocess
from collections import Counter
from decimal import Decimal

SALES, CONTRACTS = 500_000, 10_000

rng = random.Random(1)
prices = {f"p{n}": rng.randint(10, 2000) for n in range(300)}
names = list(prices)
bundles = [(rng.sample(names, rng.randint(2, 4)), rng.randint(50, 85)) for _ in range(200)]


def write_policy(terms):
    products = {name: {"team": f"t{n % 7}", "floor_percent": n % 60} for n, name in enumerate(names)}
    for name, term in terms.items():
        products[name]["term_months"] = term

    with open("policy.json", "w") as out:
        json.dump({"period": {"from": "2026-01-01", "to": "2026-12-31"}, "products": products}, out)


def write_sales():
    with open("sales.csv", "w") as out:
        out.write("sale,date,product,quantity,amount\n")
        for sale in range(SALES):
            products, percent = rng.choice(bundles) if sale % 2 else ([rng.choice(names)], 100)
            quantity = rng.randint(1, 500)
            for name in products:
                cents = prices[name] * quantity * (percent + rng.randint(-4, 4))
                out.write(f"S{sale},2026-06-01,{name},{quantity},{Decimal(cents) / 100}\n")


def draw_contract(number):
    quantity = rng.randint(1, 500)
    lines = []
    for name in rng.choice(bundles)[0] + rng.choice(bundles)[0] + rng.sample(names, 2):
        amount = prices[name] * quantity
        cost = amount * rng.choice([0, 0, 60, 110]) // 100
        lines.append(dict(product=name, quantity=quantity, amount=amount, third_party_cost=cost))

    total = sum(line["amount"] for line in lines)
    discount = rng.randint(0, total * 2 // 3)
    return dict(id=f"R{number}", price=total - discount, discount=discount, lines=lines)


def split_first_line(contract):
    line = contract["lines"][0]
    if line["quantity"] == 1:
        return

    part = dict(
        quantity=rng.randint(1, line["quantity"] - 1),
        amount=rng.randint(0, line["amount"]),
        third_party_cost=rng.randint(0, line["third_party_cost"]),
    )
    for field in part:
        line[field] -= part[field]
    contract["lines"].append(dict(part, product=line["product"]))


def checked_revenues(contract, finding):
    if "needs_review" in finding:
        floors = sum(product["floor"] for product in finding["needs_review"]["products"])
        assert floors > contract["price"], contract
        return None

    products = finding["allocated"]["products"]
    assert sum(product["revenue"] for product in products) == contract["price"], contract
    for product in products:
        lines = [line for line in contract["lines"] if line["product"] == product["product"]]
        quoted = sum(line["amount"] - line.get("discount", 0) for line in lines)
        steps = sum(step["amount"] for step in product["adjustments"])
        assert product["revenue"] >= sum(line["third_party_cost"] for line in lines), contract
        assert product["revenue"] == quoted + steps, contract

    return {product["product"]: product["revenue"] for product in products}


def write_contracts(contracts):
    with open("contracts.json", "w") as out:
        json.dump(contracts, out)


def allocate(contracts):
    write_contracts(contracts)
    arguments = "allocate contracts.json --policy policy.json --sales sales.csv --json".split()
    run = subprocess.run([os.environ["PROGRAM"], *arguments], stdout=subprocess.PIPE)
    assert run.returncode == 1, "some of these deals can't cover their floors"
    statements = json.loads(run.stdout, parse_float=Decimal)
    assert len(statements) == len(contracts)
    return [checked_revenues(each, shown["finding"]) for each, shown in zip(contracts, statements)]


def schedule(contracts, options=""):
    write_contracts(contracts)
    arguments = f"schedule contracts.json --policy policy.json --sales sales.csv {options}".split()
    run = subprocess.run([os.environ["PROGRAM"], *arguments], capture_output=True, text=True)
    assert run.returncode == 1
    return run.stdout.splitlines()[1:], run.stderr.splitlines()


def check_schedule(rows, flags, contracts, revenues):
    booked = {contract["id"]: Counter() for contract in contracts}
    for row in rows:
        contract, _, product, _, revenue = row.split(",")
        assert Decimal(revenue) > 0, row
        booked[contract][product] += Decimal(revenue)

    assert list(booked.values()) == [+Counter(each) for each in revenues]
    flagged = [contract["id"] for contract, each in zip(contracts, revenues) if each is None]
    assert [flag.split()[3] for flag in flags] == flagged


def split_off_first_months(contract, terms):
    for line in list(contract["lines"]):
        if line["product"] in terms:
            rest = dict(months=terms[line["product"]] - 1, start="2028-01", amount=0)
            contract["lines"].append(dict(rest, product=line["product"], quantity=line["quantity"]))
            line["months"] = 1


write_policy({})
write_sales()
contracts = [draw_contract(number) for number in range(CONTRACTS)]
before = allocate(contracts)
assert before.count(None) < CONTRACTS // 2

for contract in contracts:
    rng.shuffle(contract["lines"])
    contract["lines"][0]["discount"] = contract.pop("discount")
assert allocate(contracts) == before

for contract in contracts:
    split_first_line(contract)
assert allocate(contracts) == before

# With no months, each subscription is sold for one term, and so is worth what it was.
terms = {name: rng.choice([3, 12, 36]) for name in names[:200]}
write_policy(terms)
for contract in contracts:
    contract["start"] = "2027-12"
rows, flags = schedule(contracts)
check_schedule(rows, flags, contracts, before)

# By then, the products with a term of three months or none are wholly delivered.
closing = "--closed-through 2028-02"
late_rows, late_messages = schedule(contracts, closing)
assert [line for line in late_messages if "warning" not in line] == flags
check_schedule(late_rows, flags, contracts, before)
assert min(row.split(",")[1] for row in late_rows) == "2028-03"

expired = [
    contract["id"]
    for contract, revenues in zip(contracts, before)
    if revenues is not None and all(terms.get(name, 1) <= 3 for name in revenues)
]
assert expired and [line.split()[4] for line in late_messages if "warning" in line] == expired

for contract in contracts:
    split_off_first_months(contract, terms)
assert schedule(contracts) == (rows, flags)
assert schedule(contracts, closing) == (late_rows, late_messages)
