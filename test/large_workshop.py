#!/usr/bin/env python3
"""Gives the built server a large workshop's year, with tallies up to the largest allowed.

Its comparison is then checked against one that's worked out here, with Python's fractions.
For another size, pass the numbers of lines, of products, and of tallies of each product on a line.
"""
import datetime
import http.client
import json
import os
import random
import subprocess
import sys
import time
from concurrent.futures import ThreadPoolExecutor
from fractions import Fraction

ADMIN = {"email": "admin@example.com", "password": "a-long-password"}
headers = {"content-type": "application/json", "origin": os.environ["URL"]}


def call(export, **arguments):
    connection = http.client.HTTPConnection("127.0.0.1", os.environ["PORT"], timeout=60)
    connection.request("POST", f"/_calls/{export}", json.dumps(arguments), headers)
    reply = connection.getresponse()
    body = reply.read()
    connection.close()
    assert reply.status == 200, (export, reply.status, body)
    if cookie := reply.getheader("set-cookie"):
        headers["cookie"] = cookie.split(";")[0]
    return json.loads(body)


def sign_in():
    for _ in range(300):
        try:
            return call("account/sign_in", **ADMIN)
        except ConnectionRefusedError:
            time.sleep(0.1)
    raise SystemExit("the server didn't start")


def report_a_year(lines, products, tallies_each):
    """Returns the pieces that were examined and faulty, by line and then by product."""
    for kind, count in ("line", lines), ("product", products):
        for number in range(count):
            call("catalog/add", kind=kind, name=f"{kind} {number}")
    catalog = call("catalog/list")
    this_week = datetime.date.fromisoformat(call("tallies/sheet")["week"])

    rng, tallies, counts = random.Random(1), [], {}
    for line in catalog["lines"]:
        cells = counts[line["name"]] = [[0, 0] for _ in catalog["products"]]
        for cell, product in list(zip(cells, catalog["products"])) * tallies_each:
            examined = rng.choice([1_000_000, rng.randint(1, 1_000_000), rng.randint(1, 1000)])
            faulty = rng.randint(0, examined // 5)
            cell[:] = cell[0] + examined, cell[1] + faulty
            week = this_week - datetime.timedelta(weeks=rng.randrange(52))
            report = dict(line_id=line["id"], product_id=product["id"], note="")
            tallies.append((str(week), dict(report, examined=examined, faulty=faulty)))

    with ThreadPoolExecutor(8) as checkers:
        list(checkers.map(lambda it: call("tallies/add", week=it[0], report=it[1]), tallies))
    return counts


def check_comparison(counts):
    mix = [sum(seen for seen, _ in product) for product in zip(*counts.values())]
    raw, fair = {}, {}
    for line, cells in counts.items():
        raw[line] = Fraction(sum(bad for _, bad in cells), sum(seen for seen, _ in cells))
        fair[line] = sum(Fraction(bad, seen) * n for (seen, bad), n in zip(cells, mix)) / sum(mix)

    started = time.monotonic()
    found = call("comparison/overview", week_count=53, set_aside=[])
    seconds = time.monotonic() - started
    print(f"{len(found['reversals'])} reversals in {seconds:.2f} s")
    assert seconds < 10, "the comparison took too long"

    rates = {it["name"]: (it["raw"]["rate"], it["fair"]["rate"]) for it in found["lines"]}
    assert rates == {line: (float(raw[line]), float(fair[line])) for line in counts}
    pairs = {(it["better"]["line"], it["worse"]["line"]) for it in found["reversals"]}
    assert pairs == {(a, b) for a in raw for b in raw if raw[a] > raw[b] and fair[a] < fair[b]}
    assert pairs, "the made-up counts should have some reversals"


def check_workshop(lines, products, tallies_each):
    settings = dict(os.environ, ADMIN_EMAIL=ADMIN["email"], ADMIN_PASSWORD=ADMIN["password"])
    with open("server.log", "w") as log:
        server = subprocess.Popen([os.environ["PROGRAM"]], env=settings, stderr=log)
    try:
        sign_in()
        check_comparison(report_a_year(lines, products, tallies_each))
        saved = sum(week["totals"]["tallies"] for week in call("weeks/list"))
        assert saved == lines * products * tallies_each
    finally:
        server.terminate()
        server.wait()


check_workshop(*map(int, sys.argv[1:] or (20, 200, 2)))
