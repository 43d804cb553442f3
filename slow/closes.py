#!/usr/bin/env python3
"""Times the closes of large periods that Postgres's statistics misjudge, each on a new database.
It waits for Postgres to gather those by itself, so it takes a few minutes.

    stet build && slow/closes.py tmp/main"""
import contextlib, os, socket, subprocess, sys, tempfile, time
from concurrent.futures import ThreadPoolExecutor

PROJECT = os.path.join(os.path.dirname(__file__), "..")
sys.path.insert(0, os.path.join(PROJECT, "test"))
from client import Device, Server, noon

WITH_DATABASE = os.path.join(PROJECT, "kit/bin/with-database")
VANS = 5
STATISTICS_WAIT = 75
# A device's request waits this long for a close, and then gets 503.
LONGEST_CLOSE = 30


def lines(quantity, products=8):
    return [{"product": f"product {i}", "quantity": quantity} for i in range(products)]


def deliver(van, day, order, products=8):
    van.write("delivery", day, order=order, signed_by="Yanet", lines=lines(1, products))


def hand_in(vans):
    for van in vans:
        van.upload_backlog()
        van.report(noon(20))


def close(server, title, day):
    """Returns each item's `to_invoice`."""
    started = time.monotonic()
    period = server.expect(201, "POST", "/periods", {"ends_at": noon(day)})["id"]
    print(f"{title}: period {period} closed in {time.monotonic() - started:.1f} s", flush=True)
    return [item["to_invoice"] for item in server.every_item(f"/periods/{period}/statement")]


@contextlib.contextmanager
def server_and_vans(program):
    with socket.socket() as probe:
        probe.bind(("127.0.0.1", 0))
        server = Server(probe.getsockname()[1], timeout=LONGEST_CLOSE)
    with tempfile.TemporaryDirectory(ignore_cleanup_errors=True) as data:
        settings = {**os.environ, "DATABASE_URL": "", "DATA": data, **server.settings()}
        process = subprocess.Popen(["sh", WITH_DATABASE, program], env=settings, stderr=subprocess.DEVNULL)
        try:
            server.wait_until_serving(seconds=60)
            yield server, [Device(server, f"van{i}") for i in range(VANS)]
        finally:
            process.kill()
            process.wait()


def standing_orders(program, count):
    title, deliveries = f"{count} standing order(s)", 50_000 - count
    with server_and_vans(program) as (server, vans):
        orders = [vans[0].write("order", 1, customer="Sol", lines=lines(1_000_000)) for _ in range(count)]
        for i in range(deliveries):
            deliver(vans[i % VANS], 2, orders[i % count])
        hand_in(vans)
        time.sleep(STATISTICS_WAIT)
        assert close(server, title, 10) == [deliveries] * 8

        deliver(vans[0], 12, orders[0])
        hand_in(vans)
        assert close(server, title, 20) == [1] * 8


def after_a_small_start(program):
    with server_and_vans(program) as (server, vans):
        first = vans[0].write("order", 1, customer="Sol", lines=lines(1_000_000))
        for i in range(60):
            deliver(vans[i % VANS], 2, first, products=1)
        hand_in(vans)
        time.sleep(STATISTICS_WAIT)

        for i in range(24_969):
            van = vans[i % VANS]
            deliver(van, 2, van.write("order", 1, customer=f"Shop {i % 2000}", lines=lines(1)))
        hand_in(vans)
        amounts = close(server, "after a small start", 10)
        assert len(amounts) == 8 * 2000 + 1 and sum(amounts) == 8 * 24_969 + 60


if __name__ == "__main__":
    program = os.path.abspath(sys.argv[1])
    with ThreadPoolExecutor() as pool:
        cases = [pool.submit(standing_orders, program, count) for count in [1, 2]]
        cases.append(pool.submit(after_a_small_start, program))
    assert not any(case.exception() for case in cases), [case.exception() for case in cases]
