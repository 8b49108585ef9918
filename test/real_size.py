#!/usr/bin/env python3
"""Runs two copies of the built server on one database, with the largest input and with races."""
import datetime
import itertools
import json
import os
import random
import string
import subprocess
import time
import urllib.error
import urllib.request
from concurrent.futures import ThreadPoolExecutor

ILLUSTRATOR = "the illustrator's token for this script"
PORTS = [int(os.environ["PORT"]), int(os.environ["PORT"]) + 1]
MAX_PERMISSIONS = 200
MAX_USES = 1000
TERMS = {
    "fee": 10_000_000_000,
    "billed_percent": {"commissioned": 33, "sketch_approved": 33, "final_approved": 34},
    "canceled_percent": {"commissioned": 10, "sketch_approved": 60, "final_approved": 100},
}


def send(token, method, path, body=None, copy=0):
    request = urllib.request.Request(
        f"http://127.0.0.1:{PORTS[copy]}{path}",
        method=method,
        data=None if body is None else json.dumps(body).encode(),
        headers={"authorization": f"Bearer {token}", "content-type": "application/json"},
    )
    try:
        reply = urllib.request.urlopen(request, timeout=60)
    except urllib.error.HTTPError as refusal:
        reply = refusal
    return reply.status, reply.read()


def call(token, method, path, body=None):
    began = time.monotonic()
    status, text = send(token, method, path, body)
    assert status < 300, (method, path, status, text)
    if (took := time.monotonic() - began) > 0.05:
        print(f"{method} {path}: {len(text)} bytes in {took:.2f} s")
    return json.loads(text) if text else None


def wait_until_up(copy):
    for _ in range(600):
        try:
            if send("", "GET", "/healthz", copy=copy)[0] == 200:
                return
        except OSError:
            pass
        time.sleep(0.1)
    raise SystemExit("the server didn't start")


def new_client(name):
    client = call(ILLUSTRATOR, "POST", "/clients", {"name": name})["id"]
    director = call(ILLUSTRATOR, "POST", "/directors", {"client_id": client, "name": name})["id"]
    return client, call(ILLUSTRATOR, "POST", f"/directors/{director}/token")["token"]


def new_picture():
    return call(ILLUSTRATOR, "POST", "/pictures", {"title": "Fox"})["id"]


def scope(territory, first_day=0, last_day=9999):
    def day(number):
        return str(datetime.date(3000, 1, 1) + datetime.timedelta(number))

    days = {"starts_on": day(first_day), "ends_on": day(last_day)}
    return {"medium": "web", "territory": territory, **days}


def send_quote(client, picture, scopes, is_exclusive=False, fee=0, creation=None):
    permissions = [{"scope": each, "is_exclusive": is_exclusive, "fee": fee} for each in scopes]
    offer = {"creation": creation, "permissions": permissions}
    body = {"picture_id": picture, "client_id": client, **offer}
    quote = call(ILLUSTRATOR, "POST", "/quotes", body)["id"]
    call(ILLUSTRATOR, "POST", f"/quotes/{quote}/send")
    return quote


def known_countries(client, token):
    picture = new_picture()
    call(token, "POST", f"/quotes/{send_quote(client, picture, [scope('world')])}/accept")
    codes = ["".join(pair) for pair in itertools.product(string.ascii_uppercase, repeat=2)]
    return [
        code for code in codes
        if send(token, "POST", "/uses", {"picture_id": picture, "scope": scope(code)})[0] == 201
    ]


def largest_bill(client, token, countries):
    picture = new_picture()
    scopes = [scope(",".join(countries))] * MAX_PERMISSIONS
    quote = send_quote(client, picture, scopes, fee=TERMS["fee"], creation=TERMS)
    bill = call(token, "POST", f"/quotes/{quote}/accept")["id"]
    call(token, "POST", f"/bills/{bill}/approve_sketch")
    assert call(token, "POST", f"/bills/{bill}/approve_final")["owed"] == 201 * TERMS["fee"]

    def record(line):
        body = {"line": line, "amount": TERMS["fee"]}
        return call(ILLUSTRATOR, "POST", f"/bills/{bill}/payments", body)["id"]

    payments = [record(line) for line in range(4, 9)]
    assert len(call(token, "GET", f"/bills/{bill}/permissions")["items"]) == MAX_PERMISSIONS
    canceled = call(token, "POST", f"/bills/{bill}/cancel")
    assert (canceled["total"], canceled["refund_due"]) == (TERMS["fee"], 4 * TERMS["fee"])

    # One more check arrives late. Then the excess is refunded, and they all bounce.
    payments.append(record(3 + MAX_PERMISSIONS))
    for _ in range(5):
        call(ILLUSTRATOR, "POST", f"/bills/{bill}/refunds", {"amount": TERMS["fee"]})
    for payment in payments:
        call(ILLUSTRATOR, "POST", f"/payments/{payment}/reject")
    bounced = call(token, "GET", f"/bills/{bill}")
    assert (bounced["to_repay"], bounced["owed"]) == (5 * TERMS["fee"], 6 * TERMS["fee"])


def longest_draft(client, token, countries):
    """A use of every day that there is, cut into as many parts as a draft has room for."""
    picture = new_picture()
    scopes = [scope(countries[n], n + 1, 9998 - n) for n in range((MAX_PERMISSIONS - 1) // 3)]
    call(token, "POST", f"/quotes/{send_quote(client, picture, scopes)}/accept")
    call(token, "POST", "/uses", {"picture_id": picture, "scope": every_day_in("world")})
    [draft] = call(ILLUSTRATOR, "GET", f"/quotes?picture_id={picture}&status=draft")["items"]
    parts = call(ILLUSTRATOR, "GET", f"/quotes/{draft['id']}")["permissions"]
    assert len(parts) == 2 * len(scopes) + 1
    assert sum(round(part["fee"] * 100) for part in parts) == 9999 * 1_000_000 * 100


def most_gaps(client, token, countries):
    """Each permission lies inside the last and adds a country, so each cuts two more gaps."""
    picture = new_picture()
    scopes = [scope(countries[n], n + 1, 9998 - n) for n in range(MAX_PERMISSIONS)]
    random.Random(1).shuffle(scopes)
    call(token, "POST", f"/quotes/{send_quote(client, picture, scopes)}/accept")
    for _ in range(25):
        call(token, "POST", "/uses", {"picture_id": picture, "scope": scope("world")})
    page = call(ILLUSTRATOR, "GET", f"/uses?picture_id={picture}")["items"]
    assert [len(use["not_covered"]) for use in page] == [2 * MAX_PERMISSIONS + 1] * 25


def move(bill, line, first_day, last_day, copy=0):
    days = scope("GB", first_day, last_day)
    body = {"line": line, "starts_on": days["starts_on"], "ends_on": days["ends_on"]}
    return send(ILLUSTRATOR, "POST", f"/bills/{bill}/move_permission", body, copy)[0]


def largest_move(clients, countries):
    """Each client has a full bill for the picture. The first's has no place that the others' do."""
    picture, bills, listed = new_picture(), [], ",".join(countries[:-1])
    for at, (client, token) in enumerate(clients):
        scopes = [scope(listed if at else f"world except {listed}", at, at)] * MAX_PERMISSIONS
        quote = send_quote(client, picture, scopes, is_exclusive=True)
        bills.append(call(token, "POST", f"/quotes/{quote}/accept")["id"])
    every_day = {"line": MAX_PERMISSIONS, "starts_on": "0001-01-01", "ends_on": "9999-12-31"}
    moved = within_10_seconds(f"/bills/{bills[0]}/move_permission", every_day)
    assert moved == call(clients[0][1], "GET", f"/bills/{bills[0]}/permissions")["items"][-1]
    assert move(bills[1], 1, 0, len(clients)) == 409


def scattered(countries, count):
    """Each has one country, and its own first and last day between the years 1 and 2000."""
    days = sorted(random.Random(1).sample(range(-1_095_000, -366_000), 2 * count))
    return [scope(countries[n], days[n], days[-1 - n]) for n in range(count)]


def every_day_in(territory):
    return {**scope(territory), "starts_on": "0001-01-01", "ends_on": "9999-12-31"}


def most_partly_held(client, token, countries):
    """Each of a quote's permissions has to be compared with as many that the client holds."""
    picture, half = new_picture(), MAX_PERMISSIONS // 2
    call(token, "POST", f"/quotes/{send_quote(client, picture, scattered(countries, half))}/accept")
    quote = send_quote(client, picture, [every_day_in("world")] * half, fee=1)
    assert call(token, "POST", f"/quotes/{quote}/accept")["total"] == half


def move_past_most_uses(client, token, countries):
    """A move gives up hundreds of pieces, and each has to be compared with every use."""
    picture, listed = new_picture(), ",".join(countries[MAX_PERMISSIONS:])
    quote = send_quote(client, picture, [every_day_in(f"world except {listed}")])
    bill = call(token, "POST", f"/quotes/{quote}/accept")["id"]
    for _ in range(MAX_USES):
        call(token, "POST", "/uses", {"picture_id": picture, "scope": every_day_in(listed)})
    [draft] = call(ILLUSTRATOR, "GET", f"/quotes?picture_id={picture}&status=draft")["items"]
    call(ILLUSTRATOR, "DELETE", f"/quotes/{draft['id']}")
    quote = send_quote(client, picture, scattered(countries, MAX_PERMISSIONS - 1))
    call(token, "POST", f"/quotes/{quote}/accept")
    last_day = {"line": 1, "starts_on": "9999-12-31", "ends_on": "9999-12-31"}
    within_10_seconds(f"/bills/{bill}/move_permission", last_day)


def race_for_days(clients):
    """Each client's exclusive permission is moved to the same day."""
    for _ in range(10):
        picture, bills = new_picture(), []
        for at, (client, token) in enumerate(clients):
            quote = send_quote(client, picture, [scope("GB", at, at)], is_exclusive=True)
            bills.append(call(token, "POST", f"/quotes/{quote}/accept")["id"])
        with ThreadPoolExecutor(len(bills)) as pool:
            statuses = sorted(pool.map(lambda bill: move(bill, 1, 99, 99, copy=bill % 2), bills))
        assert statuses == [200] + [409] * (len(bills) - 1), statuses


def new_job(client, token, permissions=1):
    """A commission for 1,000, with permissions at 300 each."""
    terms = {**TERMS, "fee": 1000}
    terms["billed_percent"] = {"commissioned": 25, "sketch_approved": 25, "final_approved": 50}
    quote = send_quote(client, new_picture(), [scope("GB")] * permissions, fee=300, creation=terms)
    return call(token, "POST", f"/quotes/{quote}/accept")["id"]


def finished_job(client, token, permissions):
    bill = new_job(client, token, permissions)
    call(token, "POST", f"/bills/{bill}/approve_sketch")
    call(token, "POST", f"/bills/{bill}/approve_final")
    return bill


def count_items(token, path):
    count, after = 0, ""
    while after is not None:
        page = call(token, "GET", f"{path}&after={after}")
        count, after = count + len(page["items"]), page.get("next")
    return count


def within_10_seconds(path, body=None):
    began = time.monotonic()
    reply = call(ILLUSTRATOR, "POST", path, body)
    assert time.monotonic() - began < 10, path
    return reply


def largest_transfer(jobs, permissions):
    """One transfer pays every line, and bounces. Then the next does, and a third takes its place."""
    client, token = new_client("Fir")
    bills = [finished_job(client, token, permissions) for _ in range(jobs)]
    total, lines = jobs * (1000 + 300 * permissions), jobs * (3 + permissions)

    def record(**more):
        return within_10_seconds(f"/clients/{client}/transfers", {"amount": total, **more})["id"]

    def owed_and_credit():
        account = call(token, "GET", f"/clients/{client}/account")
        return account["owed"], account["credit"]

    first = record()
    assert count_items(token, f"/payments?transfer_id={first}") == lines
    assert owed_and_credit() == (0, 0)
    within_10_seconds(f"/transfers/{first}/reject")
    assert owed_and_credit() == (total, 0)
    assert count_items(token, f"/clients/{client}/unpaid?") == lines

    second, third = record(bill_ids=bills[-200:], reference="x" * 200), record()
    assert owed_and_credit() == (0, total)
    within_10_seconds(f"/transfers/{second}/reject")
    assert count_items(token, f"/payments?transfer_id={third}&status=confirmed") == lines
    assert owed_and_credit() == (0, 0)


def race_for_credit():
    """Four sketches are approved while one transfer arrives and another bounces."""
    for _ in range(5):
        client, token = new_client("Gum")
        bills = [new_job(client, token) for _ in range(4)]
        transfers = f"/clients/{client}/transfers"
        bounces = call(ILLUSTRATOR, "POST", transfers, {"amount": 1300})["id"]
        requests = [(token, "POST", f"/bills/{bill}/approve_sketch") for bill in bills] + [
            (ILLUSTRATOR, "POST", transfers, {"amount": 2100}),
            (ILLUSTRATOR, "POST", f"/transfers/{bounces}/reject"),
        ]
        with ThreadPoolExecutor(len(requests)) as pool:
            statuses = list(pool.map(lambda at: send(*requests[at], copy=at % 2)[0], range(6)))
        assert statuses == [200] * 4 + [201, 200], statuses
        account = call(token, "GET", f"/clients/{client}/account")
        assert (account["owed"], account["credit"]) == (0, 100), account


def race_for_one_transfer():
    """The same transfer is reported and recorded, on both copies."""
    client, token = new_client("Hazel")

    def add(reference, at):
        body, payer = {"amount": 300, "reference": reference}, [token, ILLUSTRATOR][at // 2]
        return send(payer, "POST", f"/clients/{client}/transfers", body, copy=at % 2)[0]

    for number in range(10):
        with ThreadPoolExecutor(4) as pool:
            statuses = sorted(pool.map(add, [f"R{number}"] * 4, range(4)))
        assert statuses == [201, 409, 409, 409], statuses


def race_for_exclusive_rights(clients):
    for _ in range(10):
        picture = new_picture()
        quotes = [
            send_quote(client, picture, [scope("GB")], is_exclusive=True) for client, _ in clients
        ]

        def accept(at):
            return send(clients[at][1], "POST", f"/quotes/{quotes[at]}/accept", copy=at % 2)[0]

        with ThreadPoolExecutor(len(clients)) as pool:
            statuses = sorted(pool.map(accept, range(len(clients))))
        assert statuses == [200] + [409] * (len(clients) - 1), statuses


settings = {**os.environ, "ILLUSTRATOR_TOKEN": ILLUSTRATOR}
servers = [
    subprocess.Popen(
        [os.environ["PROGRAM"]], env={**settings, "PORT": str(port)}, stderr=open(f"{port}.log", "w")
    )
    for port in PORTS
]
try:
    wait_until_up(0)
    wait_until_up(1)
    call(ILLUSTRATOR, "PUT", "/media/web", {"country_year": 1_000_000, "world_year": 1_000_000})
    clients = [new_client(name) for name in ["Ash", "Birch", "Cedar", "Elm"]]
    countries = known_countries(*clients[0])
    assert len(countries) == 250
    largest_bill(*clients[0], countries)
    most_gaps(*clients[0], countries)
    longest_draft(*clients[0], countries)
    race_for_exclusive_rights(clients)
    largest_move(clients, countries)
    most_partly_held(*clients[1], countries)
    move_past_most_uses(*clients[1], countries)
    race_for_days(clients)
    largest_transfer(jobs=200, permissions=1)
    largest_transfer(jobs=10, permissions=MAX_PERMISSIONS)
    race_for_credit()
    race_for_one_transfer()
finally:
    for server in servers:
        server.terminate()
        server.wait()
