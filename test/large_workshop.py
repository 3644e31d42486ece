#!/usr/bin/env python3
"""Gives the built server a large workshop's year, with tallies and figures up to the largest allowed.

Its comparisons are then checked against those that are worked out here, with Python's fractions,
and so are the tallies behind two of the counts.
For another size, pass the numbers of lines, of products, and of tallies of each product on a line.
"""
import datetime
import http.client
import json
import os
import random
import subprocess
import sys
import time
from collections import Counter, defaultdict
from concurrent.futures import ThreadPoolExecutor
from fractions import Fraction

ADMIN = {"email": "admin@example.com", "password": "a-long-password"}
headers = {"content-type": "application/json", "origin": os.environ["URL"]}


def call(export, **arguments):
    connection = http.client.HTTPConnection("127.0.0.1", os.environ["PORT"], timeout=60)
    connection.request("POST", f"/_calls/{export}", json.dumps(arguments), headers)
    reply = connection.getresponse()
    body = reply.read()
    connection.close()
    assert reply.status == 200, (export, reply.status, body)
    if cookie := reply.getheader("set-cookie"):
        headers["cookie"] = cookie.split(";")[0]
    return json.loads(body)


def sign_in():
    for _ in range(300):
        try:
            return call("account/sign_in", **ADMIN)
        except ConnectionRefusedError:
            time.sleep(0.1)
    raise SystemExit("the server didn't start")


def report_a_year(lines, products, tallies_each):
    """Returns the catalog, and each tally's week and report."""
    for kind, count in ("line", lines), ("product", products):
        for number in range(count):
            call("catalog/add", kind=kind, name=f"{kind} {number}")
    catalog = call("catalog/list")
    this_week = datetime.date.fromisoformat(call("tallies/sheet")["week"])

    rng, tallies = random.Random(1), []
    for line in catalog["lines"]:
        for product in catalog["products"] * tallies_each:
            examined = rng.choice([1_000_000, rng.randint(1, 1_000_000), rng.randint(1, 1000)])
            faulty = rng.randint(0, examined // 5)
            week = this_week - datetime.timedelta(weeks=rng.randrange(52))
            report = dict(line_id=line["id"], product_id=product["id"], note="")
            tallies.append((str(week), dict(report, examined=examined, faulty=faulty)))

    with ThreadPoolExecutor(8) as checkers:
        list(checkers.map(lambda it: call("tallies/add", week=it[0], report=it[1]), tallies))
    return catalog, tallies


def enter_figures(catalog, tallies):
    """Gives each tally a figure, and all else one in the first tally's week. Returns their sums."""
    rng, saves, made = random.Random(2), defaultdict(set), Counter()
    for week, report in tallies:
        saves[week, report["line_id"]].add(report["product_id"])
    for line in catalog["lines"]:
        saves[tallies[0][0], line["id"]].update(product["id"] for product in catalog["products"])

    for (week, line_id), product_ids in saves.items():
        changes = []
        for product_id in sorted(product_ids):
            figure = rng.choice([0, 100_000_000, rng.randint(1, 100_000_000)])
            made[line_id, product_id] += figure
            changes.append(dict(product_id=product_id, seen=None, typed=figure))
        call("figures/save", week=week, line_id=line_id, changes=changes)
    return made


def average(rates, weights):
    return sum(rate * weight for rate, weight in zip(rates, weights)) / sum(weights)


def check_comparison(basis, catalog, tallies, made):
    examined, faulty = Counter(), Counter()
    for _, report in tallies:
        examined[report["line_id"], report["product_id"]] += report["examined"]
        faulty[report["line_id"], report["product_id"]] += report["faulty"]

    own_rates, outputs = {}, {}
    for line in catalog["lines"]:
        cells = [(line["id"], product["id"]) for product in catalog["products"]]
        own_rates[line["name"]] = [Fraction(faulty[cell], examined[cell]) for cell in cells]
        outputs[line["name"]] = [max(made[cell], examined[cell]) for cell in cells]
    mix = [sum(product) for product in zip(*outputs.values())]
    raw = {line: average(own_rates[line], outputs[line]) for line in outputs}
    fair = {line: average(own_rates[line], mix) for line in outputs}

    started = time.monotonic()
    found = call("comparison/overview", week_count=53, set_aside=[], basis=basis)
    seconds = time.monotonic() - started
    print(f"by pieces {basis}, {len(found['reversals'])} reversals in {seconds:.2f} s")
    assert seconds < 10, "the comparison took too long"

    rates = {it["name"]: (it["raw"]["rate"], it["fair"]["rate"]) for it in found["lines"]}
    assert rates == {line: (float(raw[line]), float(fair[line])) for line in raw}
    pairs = {(it["better"]["line"], it["worse"]["line"]) for it in found["reversals"]}
    assert pairs == {(a, b) for a in raw for b in raw if raw[a] > raw[b] and fair[a] < fair[b]}
    assert pairs, "the made-up counts should have some reversals"

    row = found["products"][0]
    first_line = next(it for it in catalog["lines"] if it["name"] == found["lines"][0]["name"])
    check_breakdown(basis, tallies, row["product_id"], None, row["total"])
    check_breakdown(basis, tallies, row["product_id"], first_line["id"], row["by_line"][0])


def check_breakdown(basis, tallies, product_id, line_id, count):
    started = time.monotonic()
    found = call(
        "breakdown/list", week_count=53, basis=basis, product_id=product_id, line_id=line_id
    )
    seconds = time.monotonic() - started
    print(f"  the {len(found['rows'])} tallies behind a count in {seconds:.2f} s")
    assert seconds < 10, "the list took too long"

    assert found["total"] == count
    listed = [(it["week"], it["count"]["examined"], it["count"]["faulty"]) for it in found["rows"]]
    assert sorted(listed) == sorted(
        (week, report["examined"], report["faulty"])
        for week, report in tallies
        if report["product_id"] == product_id and line_id in (None, report["line_id"])
    )


def check_workshop(lines, products, tallies_each):
    settings = dict(os.environ, ADMIN_EMAIL=ADMIN["email"], ADMIN_PASSWORD=ADMIN["password"])
    with open("server.log", "w") as log:
        server = subprocess.Popen([os.environ["PROGRAM"]], env=settings, stderr=log)
    try:
        sign_in()
        catalog, tallies = report_a_year(lines, products, tallies_each)
        made = enter_figures(catalog, tallies)
        check_comparison("examined", catalog, tallies, Counter())
        check_comparison("made", catalog, tallies, made)
        saved = sum(week["totals"]["tallies"] for week in call("weeks/list"))
        assert saved == lines * products * tallies_each
    finally:
        server.terminate()
        server.wait()


check_workshop(*map(int, sys.argv[1:] or (20, 200, 2)))
