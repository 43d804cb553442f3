#!/usr/bin/env python3
"""Runs two copies of the built server on one database, with a whole fleet uploading at once,
then with the largest period, and then with the largest requests that the limits allow."""
import http.client, json, os, random, subprocess, time
from concurrent.futures import ThreadPoolExecutor

OFFICE = "the-office-token-for-this-script"
PORTS = [int(os.environ["PORT"]), int(os.environ["PORT"]) + 1]
VANS, ORDERS, BATCH = 20, 10_000, 1000
END = "2025-02-01T00:00:00Z"


def call(token, method, path, body=None, port=PORTS[0]):
    connection = http.client.HTTPConnection("127.0.0.1", port, timeout=60)
    text = None if body is None else json.dumps(body, separators=(",", ":"))
    connection.request(method, path, text, {"authorization": f"Bearer {token}", "content-type": "application/json"})
    reply = connection.getresponse()
    content = reply.read()
    connection.close()
    return reply.status, json.loads(content)


def expect(status, *request, **options):
    got, content = call(*request, **options)
    assert got == status, (request[1:3], got, content)
    return content


def every_item(path):
    page = expect(200, OFFICE, "GET", path)
    yield from page["items"]
    while page.get("next"):
        page = expect(200, OFFICE, "GET", f"{path}{'&' if '?' in path else '?'}after={page['next']}")
        yield from page["items"]


def wait_until_serving(port):
    for _ in range(300):
        try:
            return call(OFFICE, "GET", "/devices", port=port)
        except ConnectionError:
            time.sleep(0.1)
    raise TimeoutError("the server didn't start")


class Device:
    def __init__(self, name):
        self.name, self.written = name, []
        self.token = expect(201, OFFICE, "POST", "/devices", {"name": name})["token"]

    def write(self, kind, day, **fields):
        number = len(self.written) + 1
        self.written.append({"number": number, "at": f"2025-01-{day:02}T12:00:00Z", "kind": kind, **fields})
        return f"{self.name}-{number}"

    def upload(self, documents, port=PORTS[0]):
        return expect(200, self.token, "POST", "/documents", {"documents": documents}, port=port)

    def report(self, is_final=False):
        body = {"at": END, "last_number": len(self.written), "is_final": is_final}
        return expect(200, self.token, "POST", "/reports", body)


def rice(quantity):
    return [{"product": "rice", "quantity": quantity}]


def whole_fleet():
    rng = random.Random(1)
    vans = [Device(f"van{i}") for i in range(VANS)]
    held = {}
    for _ in range(ORDERS):
        writer, first, second, collector = rng.sample(vans, 4)
        amounts = [rng.randint(2, 10), rng.randint(2, 10)]
        order = writer.write("order", 1, customer="Bodega Sol", lines=rice(10))
        note = first.write("delivery", 2, order=order, signed_by="Yanet", lines=rice(amounts[0]))
        second.write("delivery", 3, order=order, signed_by="Yanet", lines=rice(amounts[1]))
        collector.write("return", 4, delivery=note, lines=rice(1))
        held[order] = sum(amounts) - 1

    def sync(van):
        own = random.Random(van.name)
        backlog = own.sample(van.written, len(van.written))
        while backlog:
            size = own.choice([1, 25, BATCH])
            van.upload(backlog[:size], own.choice(PORTS))
            backlog = backlog[size:]
        assert van.report()["missing"] == []

    assert len(expect(409, OFFICE, "POST", "/periods", {"ends_at": END})["blockers"]) == VANS
    with ThreadPoolExecutor(VANS) as pool:
        list(pool.map(sync, vans))

    still_open = {order["id"]: order["lines"][0]["open"] for order in every_item("/orders")}
    assert still_open == {order: 10 - n for order, n in held.items() if n < 10}
    excess = {line["order"]: (line["excess"], line["cause"]) for line in every_item("/excess")}
    assert excess == {order: (n - 10, "double_filled") for order, n in held.items() if n > 10}
    assert list(every_item("/held")) == []
    expect(201, OFFICE, "POST", "/periods", {"ends_at": END})
    assert len(list(every_item("/documents?period=1"))) == 4 * ORDERS
    [item] = every_item("/periods/1/statement")
    stated = {line["order"]: (line["to_invoice"], line["unsettled"]) for line in item["orders"]}
    assert stated == {order: (min(n, 10), max(n - 10, 0)) for order, n in held.items()}
    for van in vans:
        van.report(is_final=True)


def largest_period():
    """50,000 documents of 8 lines. Half of them are one customer's, so a page has 100,000 orders."""
    lorry, end = Device("lorry"), "2025-02-02T00:00:00Z"
    lines = [{"product": f"product {i}", "quantity": i + 1} for i in range(8)]
    for i in range(25_000):
        order = lorry.write("order", 1, customer="Hotel" if i % 2 else f"Shop {i % 2000}", lines=lines)
        lorry.write("delivery", 2, order=order, signed_by="Yanet", lines=lines)
    for start in range(0, len(lorry.written), BATCH):
        lorry.upload(lorry.written[start : start + BATCH])
    lorry.report(is_final=True)

    def read_draft(customers):
        items = list(every_item(f"/statement?ends_at={end}"))
        keys = [(item["customer"], item["product"]) for item in items]
        assert keys == sorted(set(keys)) and len(keys) == 1 + 8 * customers
        assert sum(item["to_invoice"] for item in items) == 25_000 * 36
        return items

    def parts(items):
        return {(part["order"], item["product"]): part for item in items for part in item["orders"]}

    # Half of the shops turn out to be other shops, and the hotel gets the longest name there is.
    unpaired = read_draft(customers=1001)
    pairs = {"Hotel": "🏨" * 200} | {f"Shop {i}": f"Shop {i - 1000}" for i in range(1000, 2000, 2)}
    for spelling, customer in pairs.items():
        expect(200, OFFICE, "POST", "/spellings", {"spelling": spelling, "customer": customer})
    assert [(pair["spelling"], pair["customer"]) for pair in every_item("/spellings")] == sorted(pairs.items())
    draft = read_draft(customers=501)
    assert parts(draft) == parts(unpaired)

    expect(201, OFFICE, "POST", "/periods", {"ends_at": end})
    assert list(every_item("/periods/2/statement")) == draft
    assert list(every_item("/periods/2/statement?customer=Hotel")) == draft[-8:]
    assert list(every_item("/periods/2/waiting")) == []


def largest_requests():
    lines = [{"product": f"{i}", "quantity": 10**9} for i in range(1000)]
    desk, truck, bike = Device("desk"), Device("truck"), Device("bike")

    # A body holds about 50 documents of 1,000 lines. Here they're all deliveries of one order.
    for _ in range(100):
        truck.write("delivery", 2, order="desk-1", signed_by="Yanet", lines=lines)
    assert truck.upload(truck.written[:50])["held"] == 50
    for _ in range(50):
        desk.write("order", 1, customer="Hotel Nacional", lines=lines)
    assert desk.upload(desk.written)["stored"] == 50
    assert truck.upload(truck.written[50:])["held"] == 0
    assert expect(200, OFFICE, "GET", "/orders/desk-1")["lines"][999]["excess"] == 99 * 10**9
    assert len(expect(200, OFFICE, "GET", "/excess")["items"][0]["deliveries"]) == 100
    assert sum(len(order["lines"]) == 1000 for order in every_item("/orders")) == 49
    assert len(list(every_item("/documents?device=truck"))) == 100
    draft = every_item("/statement?ends_at=2025-03-01T00:00:00Z&customer=Hotel%20Nacional")
    assert [item["unsettled"] for item in draft] == [99 * 10**9] * 1000
    expect(413, truck.token, "POST", "/documents", {"documents": truck.written[:55]})

    # The most documents in a batch, with a gap before each, and the most numbers missing.
    voids = [{"number": 101 * i, "at": END, "kind": "void"} for i in range(1, 1001)]
    assert bike.upload(voids)["stored"] == 1000
    assert len(bike.report()["missing"]) == 1000
    wild = [{**void, "number": 10**6 * i} for i, void in enumerate(voids, 1)]
    assert expect(409, bike.token, "POST", "/documents", {"documents": wild})["number"] == 10**9


servers = []
try:
    with open("server.log", "w") as log:
        for port in PORTS:
            settings = {**os.environ, "PORT": str(port), "OFFICE_TOKEN": OFFICE}
            servers.append(subprocess.Popen([os.environ["PROGRAM"]], env=settings, stderr=log))
    for port in PORTS:
        wait_until_serving(port)
    for part in [whole_fleet, largest_period, largest_requests]:
        started = time.monotonic()
        part()
        print(f"{part.__name__}: {time.monotonic() - started:.1f} s")
except BaseException:
    print("".join([line for line in open("server.log") if "audit" not in line][-30:]))
    raise
finally:
    for server in servers:
        server.terminate()
        server.wait()
