#!/usr/bin/env python3
"""Runs two copies of the built server on one database, with a whole fleet uploading at once,
then with the largest period, and then with the largest requests that the limits allow."""
import os, random, subprocess, time
from concurrent.futures import ThreadPoolExecutor

from client import BATCH, Device, Server

VANS, ORDERS = 20, 10_000
END = "2025-02-01T00:00:00Z"

copies = [Server(int(os.environ["PORT"]) + i, timeout=60) for i in range(2)]
server = copies[0]


def rice(quantity):
    return [{"product": "rice", "quantity": quantity}]


def whole_fleet():
    rng = random.Random(1)
    vans = [Device(server, f"van{i}") for i in range(VANS)]
    kept = {}
    for _ in range(ORDERS):
        writer, first, second, collector = rng.sample(vans, 4)
        amounts = [rng.randint(2, 10), rng.randint(2, 10)]
        order = writer.write("order", 1, customer="Bodega Sol", lines=rice(10))
        note = first.write("delivery", 2, order=order, signed_by="Yanet", lines=rice(amounts[0]))
        second.write("delivery", 3, order=order, signed_by="Yanet", lines=rice(amounts[1]))
        collector.write("return", 4, delivery=note, lines=rice(1))
        kept[order] = sum(amounts) - 1

    def sync(van):
        own = random.Random(van.name)
        backlog = own.sample(van.written, len(van.written))
        while backlog:
            size = own.choice([1, 25, BATCH])
            van.upload(backlog[:size], server=own.choice(copies))
            backlog = backlog[size:]
        assert van.report(END)["missing"] == []

    assert len(server.expect(409, "POST", "/periods", {"ends_at": END})["blockers"]) == VANS
    with ThreadPoolExecutor(VANS) as pool:
        list(pool.map(sync, vans))

    still_open = {order["id"]: order["lines"][0]["open"] for order in server.every_item("/orders")}
    assert still_open == {order: 10 - n for order, n in kept.items() if n < 10}
    excess = {line["order"]: (line["excess"], line["cause"]) for line in server.every_item("/excess")}
    assert excess == {order: (n - 10, "double_filled") for order, n in kept.items() if n > 10}
    assert list(server.every_item("/held")) == []
    server.expect(201, "POST", "/periods", {"ends_at": END})
    assert len(list(server.every_item("/documents?period=1"))) == 4 * ORDERS
    [item] = server.every_item("/periods/1/statement")
    stated = {line["order"]: (line["to_invoice"], line["unsettled"]) for line in item["orders"]}
    assert stated == {order: (min(n, 10), max(n - 10, 0)) for order, n in kept.items()}
    for van in vans:
        van.report(END, is_final=True)


def largest_period():
    """50,000 documents of 8 lines. Half of them are one customer's, so a page has 100,000 orders."""
    lorry, end = Device(server, "lorry"), "2025-02-02T00:00:00Z"
    lines = [{"product": f"product {i}", "quantity": i + 1} for i in range(8)]
    for i in range(25_000):
        order = lorry.write("order", 1, customer="Hotel" if i % 2 else f"Shop {i % 2000}", lines=lines)
        lorry.write("delivery", 2, order=order, signed_by="Yanet", lines=lines)
    lorry.upload_backlog()
    lorry.report(END, is_final=True)

    def read_draft(customers):
        items = list(server.every_item(f"/statement?ends_at={end}"))
        keys = [(item["customer"], item["product"]) for item in items]
        assert keys == sorted(set(keys)) and len(keys) == 1 + 8 * customers
        assert sum(item["to_invoice"] for item in items) == 25_000 * 36
        return items

    def parts(items):
        return {(part["order"], item["product"]): part for item in items for part in item["orders"]}

    # Half of the shops turn out to be other shops, and the hotel gets the longest name there is.
    unpaired = read_draft(customers=1001)
    pairs = {"Hotel": "🏨" * 200} | {f"Shop {i}": f"Shop {i - 1000}" for i in range(1000, 2000, 2)}
    for spelling, customer in pairs.items():
        server.expect(200, "POST", "/spellings", {"spelling": spelling, "customer": customer})
    assert [(pair["spelling"], pair["customer"]) for pair in server.every_item("/spellings")] == sorted(pairs.items())
    draft = read_draft(customers=501)
    assert parts(draft) == parts(unpaired)

    server.expect(201, "POST", "/periods", {"ends_at": end})
    assert list(server.every_item("/periods/2/statement")) == draft
    assert list(server.every_item("/periods/2/statement?customer=Hotel")) == draft[-8:]
    assert list(server.every_item("/periods/2/waiting")) == []


def largest_requests():
    lines = [{"product": f"{i}", "quantity": 10**9} for i in range(1000)]
    desk, truck, bike = Device(server, "desk"), Device(server, "truck"), Device(server, "bike")

    # A body holds about 50 documents of 1,000 lines. Here they're all deliveries of one order.
    for _ in range(100):
        truck.write("delivery", 2, order="desk-1", signed_by="Yanet", lines=lines)
    assert truck.upload(truck.written[:50])["held"] == 50
    for _ in range(50):
        desk.write("order", 1, customer="Hotel Nacional", lines=lines)
    assert desk.upload(desk.written)["stored"] == 50
    assert truck.upload(truck.written[50:])["held"] == 0
    assert server.expect(200, "GET", "/orders/desk-1")["lines"][999]["excess"] == 99 * 10**9
    assert len(server.expect(200, "GET", "/excess")["items"][0]["deliveries"]) == 100
    assert sum(len(order["lines"]) == 1000 for order in server.every_item("/orders")) == 49
    assert len(list(server.every_item("/documents?device=truck"))) == 100
    draft = server.every_item("/statement?ends_at=2025-03-01T00:00:00Z&customer=Hotel%20Nacional")
    assert [item["unsettled"] for item in draft] == [99 * 10**9] * 1000
    truck.upload(truck.written[:55], status=413)

    # The most documents in a batch, with a gap before each, and the most numbers missing.
    voids = [{"number": 101 * i, "at": END, "kind": "void"} for i in range(1, 1001)]
    assert bike.upload(voids)["stored"] == 1000
    assert len(bike.report(END)["missing"]) == 1000
    wild = [{**void, "number": 10**6 * i} for i, void in enumerate(voids, 1)]
    assert bike.upload(wild, status=409)["number"] == 10**9


processes = []
try:
    with open("server.log", "w") as log:
        for copy in copies:
            processes.append(subprocess.Popen([os.environ["PROGRAM"]], env=os.environ | copy.settings(), stderr=log))
    for copy in copies:
        copy.wait_until_serving(seconds=30)
    for part in [whole_fleet, largest_period, largest_requests]:
        started = time.monotonic()
        part()
        print(f"{part.__name__}: {time.monotonic() - started:.1f} s")
except BaseException:
    print("".join([line for line in open("server.log") if "audit" not in line][-30:]))
    raise
finally:
    for process in processes:
        process.terminate()
        process.wait()
