#!/usr/bin/env python3
"""Times the closes of large periods that Postgres's statistics misjudge, each on a new database.
It waits for Postgres to gather those by itself, so it takes a few minutes.

    stet build && slow/closes.py tmp/main"""
import contextlib, http.client, json, os, socket, subprocess, sys, tempfile, time
from concurrent.futures import ThreadPoolExecutor

OFFICE = "the-office-token-for-this-script"
WITH_DATABASE = os.path.join(os.path.dirname(__file__), "../kit/bin/with-database")
BATCH = 1000
STATISTICS_WAIT = 75
# A device's request waits this long for a close, and then gets 503.
LONGEST_CLOSE = 30


class Server:
    def __init__(self, port):
        self.port, self.tokens, self.written, self.sent = port, {}, {}, {}

    def call(self, status, token, method, path, body=None):
        connection = http.client.HTTPConnection("127.0.0.1", self.port, timeout=LONGEST_CLOSE)
        text = None if body is None else json.dumps(body)
        connection.request(method, path, text, {"authorization": f"Bearer {token}"})
        reply = connection.getresponse()
        content = json.loads(reply.read())
        connection.close()
        assert reply.status == status, (path, reply.status, content)
        return content

    def add_vans(self, count):
        for name in [f"van{i}" for i in range(count)]:
            self.tokens[name] = self.call(201, OFFICE, "POST", "/devices", {"name": name})["token"]
            self.written[name], self.sent[name] = [], 0

    def write(self, turn, kind, day, **fields):
        name = f"van{turn % len(self.tokens)}"
        number = len(self.written[name]) + 1
        self.written[name].append({"number": number, "at": noon(day), "kind": kind, **fields})
        return f"{name}-{number}"

    def deliver(self, turn, day, order, products=8):
        return self.write(turn, "delivery", day, order=order, signed_by="Yanet", lines=lines(1, products))

    def upload(self):
        """Each van sends what it has written since last time, and reports."""
        for name, written in self.written.items():
            token = self.tokens[name]
            for start in range(self.sent[name], len(written), BATCH):
                self.call(200, token, "POST", "/documents", {"documents": written[start : start + BATCH]})
            self.sent[name] = len(written)
            self.call(200, token, "POST", "/reports", {"at": noon(20), "last_number": len(written)})

    def close(self, title, day):
        """Returns each item's `to_invoice`."""
        started = time.monotonic()
        period = self.call(201, OFFICE, "POST", "/periods", {"ends_at": noon(day)})["id"]
        print(f"{title}: period {period} closed in {time.monotonic() - started:.1f} s", flush=True)
        amounts, after = [], ""
        while after is not None:
            page = self.call(200, OFFICE, "GET", f"/periods/{period}/statement?after={after}")
            amounts += [item["to_invoice"] for item in page["items"]]
            after = page.get("next")
        return amounts


def noon(day):
    return f"2026-12-{day:02}T12:00:00Z"


def lines(quantity, products=8):
    return [{"product": f"product {i}", "quantity": quantity} for i in range(products)]


@contextlib.contextmanager
def new_server(program):
    with socket.socket() as probe:
        probe.bind(("127.0.0.1", 0))
        server = Server(probe.getsockname()[1])
    with tempfile.TemporaryDirectory(ignore_cleanup_errors=True) as data:
        settings = {**os.environ, "DATABASE_URL": "", "DATA": data, "PORT": str(server.port), "OFFICE_TOKEN": OFFICE}
        process = subprocess.Popen(["sh", WITH_DATABASE, program], env=settings, stderr=subprocess.DEVNULL)
        try:
            for _ in range(600):
                with contextlib.suppress(ConnectionError):
                    server.call(200, OFFICE, "GET", "/devices")
                    break
                time.sleep(0.1)
            server.add_vans(5)
            yield server
        finally:
            process.kill()
            process.wait()


def standing_orders(program, count):
    title, deliveries = f"{count} standing order(s)", 50_000 - count
    with new_server(program) as server:
        orders = [server.write(0, "order", 1, customer="Sol", lines=lines(1_000_000)) for _ in range(count)]
        for i in range(deliveries):
            server.deliver(i, 2, orders[i % count])
        server.upload()
        time.sleep(STATISTICS_WAIT)
        assert server.close(title, 10) == [deliveries] * 8

        server.deliver(0, 12, orders[0])
        server.upload()
        assert server.close(title, 20) == [1] * 8


def after_a_small_start(program):
    with new_server(program) as server:
        first = server.write(0, "order", 1, customer="Sol", lines=lines(1_000_000))
        for i in range(60):
            server.deliver(i, 2, first, products=1)
        server.upload()
        time.sleep(STATISTICS_WAIT)

        for i in range(24_969):
            server.deliver(i, 2, server.write(i, "order", 1, customer=f"Shop {i % 2000}", lines=lines(1)))
        server.upload()
        amounts = server.close("after a small start", 10)
        assert len(amounts) == 8 * 2000 + 1 and sum(amounts) == 8 * 24_969 + 60


if __name__ == "__main__":
    program = os.path.abspath(sys.argv[1])
    with ThreadPoolExecutor() as pool:
        cases = [pool.submit(standing_orders, program, count) for count in [1, 2]]
        cases.append(pool.submit(after_a_small_start, program))
    assert not any(case.exception() for case in cases), [case.exception() for case in cases]
