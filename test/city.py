#!/usr/bin/env python3
"""Runs the built server on real sockets with a large city, kills it, and checks what it kept.

PROGRAM is the server, and PORT a free port. ROUNDS is how many positions each vehicle sends.
"""
import hmac
import json
import os
import socket
import subprocess
import time
from concurrent.futures import ThreadPoolExecutor

PORT = int(os.environ["PORT"])
ROUNDS = int(os.environ.get("ROUNDS", 20))
TOKEN = "0123456789abcdef0123456789abcdef"

# Each route is 18 km out and back, with a point every 20 m and a stop every 500 m. Its vehicles go
# at 5 m/s, three minutes apart, and report every 30 s.
ROUTES, PER_ROUTE, LENGTH, SPEED, HEADWAY, INTERVAL = 50, 40, 18_000, 5, 180, 30
VEHICLES = [(route, number) for route in range(ROUTES) for number in range(PER_ROUTE)]


def place(route, metres):
    return {"lat": route * 500 / 111_195, "lon": 36 + metres / 111_195}


def key_of(vehicle):
    return f"the secret key of {vehicle}"


def write_files():
    routes = []
    for route in range(ROUTES):
        path = [
            place(route, metres) | ({"stop": f"Stop {metres}"} if metres % 500 == 0 else {})
            for metres in range(0, LENGTH + 1, 20)
        ]
        directions = [{"name": "out", "path": path}, {"name": "in", "path": path[::-1]}]
        routes.append({"name": str(route), "usual_kmh": 18, "directions": directions})
    ids = [f"K{route}-{number}" for route, number in VEHICLES] + ["parked", "idle", "stray", "quick", "resting"]
    with open("routes.json", "w") as file:
        json.dump({"routes": routes}, file)
    with open("fleet.json", "w") as file:
        json.dump({"vehicles": [{"id": id, "key": key_of(id)} for id in ids]}, file)


def start():
    address = f"127.0.0.1:{PORT}"
    files = "--routes routes.json --fleet fleet.json --data data".split()
    server = subprocess.Popen(
        [os.environ["PROGRAM"], "--positions", address, "--dispatch", address, *files],
        env=os.environ | {"TOKENS": f"desk:{TOKEN}"},
        stdout=subprocess.PIPE,
    )
    assert server.stdout.readline().startswith(b"listening"), "the server didn't start"
    return server


def signed(vehicle, when, where):
    text = f"{vehicle} {when} {where['lat']:.6f} {where['lon']:.6f}".encode()
    return text + b" " + hmac.new(key_of(vehicle).encode(), text, "sha256").hexdigest().encode()


def send_all(datagrams):
    """Sends fifty at a time, which fit in a socket's buffer, and expects each to be saved."""
    with socket.socket(type=socket.SOCK_DGRAM) as tracker:
        tracker.connect(("127.0.0.1", PORT))
        tracker.settimeout(60)
        for junk in [b"", b"\xff" * 60_000]:
            tracker.send(junk)
        for at in range(0, len(datagrams), 50):
            batch = datagrams[at : at + 50]
            for datagram in batch:
                tracker.send(datagram)
            for _ in batch:
                reply = tracker.recv(256)
                assert reply.startswith(b"OK"), reply


def drive(now):
    for age in reversed(range(0, ROUNDS * INTERVAL, INTERVAL)):
        datagrams = []
        for route, number in VEHICLES:
            driven = (450 + (number * HEADWAY - age) * SPEED) % (2 * LENGTH)
            where = place(route, min(driven, 2 * LENGTH - driven))
            datagrams.append(signed(f"K{route}-{number}", now - age, where))
        send_all(datagrams)


def ask(command):
    """Returns the words of each row of the reply."""
    with socket.create_connection(("127.0.0.1", PORT), timeout=60) as desk:
        desk.sendall(f"LOGIN {TOKEN}\n{command}\nQUIT\n".encode())
        _, status, *lines, _ = desk.makefile().read().splitlines()
    assert status == f"OK {len(lines)}", status
    return [line.split() for line in lines[1:]]


def check_boards():
    for route in range(ROUTES):
        rows = ask(f"BOARD {route}")
        order = [*range(19, -1, -1), *range(39, 19, -1)]
        assert [row[0] for row in rows] == [f"K{route}-{number}" for number in order], rows
        assert all(row[5:7] == ["3.0", "even"] for row in rows), rows


def check_holds(rounds):
    """Holds and releases every vehicle so many times, from several desks at once, and holds it again."""

    def give_orders(route):
        ids = [f"K{route}-{number}" for number in range(PER_ROUTE)]
        orders = "".join(f"HOLD {id} 1\nRELEASE {id}\n" * rounds + f"HOLD {id} 2\n" for id in ids)
        with socket.create_connection(("127.0.0.1", PORT), timeout=60) as desk:
            desk.sendall(f"LOGIN {TOKEN}\n{orders}QUIT\n".encode())
            replies = desk.makefile().read()
        assert replies.count("OK 2\n") == PER_ROUTE * (rounds + 1) and "ERR" not in replies

    with ThreadPoolExecutor(10) as desks:
        list(desks.map(give_orders, range(ROUTES)))
    states = [row[5] for row in timed("HOLDS", lambda: ask("HOLDS"))]
    assert (states.count("open"), len(states)) == (len(VEHICLES), len(VEHICLES) * (rounds + 1))


def check_confirmations():
    """Confirms every vehicle's last call at every stop, from several desks at once."""

    def confirm_calls(route):
        ids = [f"K{route}-{number}" for number in range(PER_ROUTE)]
        for id in ids:
            last_rows = {" ".join(row[3:]): row for row in ask(f"HISTORY {id}")}
            orders = "".join(f"CONFIRM {id} {call}\n" for call in last_rows)
            with socket.create_connection(("127.0.0.1", PORT), timeout=60) as desk:
                desk.sendall(f"LOGIN {TOKEN}\n{orders}QUIT\n".encode())
                replies = desk.makefile().read().splitlines()[1:-1]
            assert [line.split() for line in replies[2::3]] == [
                [row[0], "served", *row[2:]] for row in last_rows.values()
            ]

    with ThreadPoolExecutor(10) as desks:
        list(desks.map(confirm_calls, range(ROUTES)))


def check_missed_call(now):
    """A vehicle turns at the terminus between two positions, and a dispatcher confirms the call."""
    turn = [(360, LENGTH - 1400), (180, LENGTH - 400), (0, LENGTH - 600)]
    for age, metres in turn:
        send_all([signed("quick", now - 1200 - age, place(0, metres))])
    assert [row[1] for row in ask("HISTORY quick") if row[-1] == str(LENGTH)] == ["unconfirmed"] * 2
    assert ask(f"CONFIRM quick in Stop {LENGTH}")[0][1] == "served"


def check_long_doubt(now):
    """A vehicle stands just after the terminus for hours, and reports every second. Only when it drives
    on does it show that it had turned, and then all those positions are revised at once."""
    began, ended = now - 10_000, now - 1200
    trip = [(began - 306, 1400), (began - 126, 400)] + [(when, 300) for when in range(began, ended)]
    send_all([signed("resting", when, place(0, LENGTH - metres)) for when, metres in trip])
    timed("a long revision", lambda: send_all([signed("resting", ended + 30, place(0, LENGTH - 600))]))
    assert [row[1] for row in ask("HISTORY resting") if row[-1] == str(LENGTH)] == ["unconfirmed"] * 2
    assert ask("ALERTS") == []


def time_late_positions(vehicle, began, where):
    """Returns the seconds that 100 delayed positions take, each in front of 500 others."""
    send_all([signed(vehicle, began + second, where(second)) for second in range(100, 600)])
    start = time.monotonic()
    send_all([signed(vehicle, began + second, where(second)) for second in reversed(range(100))])
    return time.monotonic() - start


def check_stray_backlog(began):
    """A vehicle that's moving off its route is tried on every route. That mustn't cost much more
    than for one that stands, or one tracker could keep the server from all the others."""
    idle = time_late_positions("idle", began, lambda second: place(0, 200 + second % 40))
    send_all([signed("stray", began - 120, place(0, 100)), signed("stray", began - 60, place(0, 400))])
    stray = time_late_positions("stray", began, lambda second: place(0.5, 1000 + second % 2 * 100))
    print(f"delayed positions: {idle:.2f} s standing, {stray:.2f} s off the route", flush=True)
    assert stray < 8 * idle


def timed(name, work):
    began = time.monotonic()
    result = work()
    print(f"{name}: {time.monotonic() - began:.2f} s", flush=True)
    return result


write_files()
server = timed("start", start)
try:
    now = int(time.time())
    timed(f"{ROUNDS * len(VEHICLES)} positions", lambda: drive(now))

    # This is the dearest kind of backlog, as each position has all the later ones placed again.
    backlog = [signed("parked", now - age, place(0, 200 + age % 40)) for age in range(10 * min(ROUNDS, 60))]
    timed("a backlog, newest first", lambda: send_all(backlog))

    timed("every board", check_boards)
    assert len(timed("STOPS", lambda: ask("STOPS"))) == ROUTES * 2 * (LENGTH // 500 + 1)
    assert len(timed("FLEET", lambda: ask("FLEET"))) == len(VEHICLES) + 5
    assert timed("ALERTS", lambda: ask("ALERTS")) == []
    last_visit = timed("HISTORY", lambda: ask("HISTORY K0-5"))[-1]
    assert timed("all advice", lambda: [ask(f"ADVICE {route}") for route in range(ROUTES)]) == [[]] * ROUTES
    timed("holds", lambda: check_holds(ROUNDS // 10))
    timed("confirmations", check_confirmations)
    timed("STOPS with confirmations", lambda: ask("STOPS"))
    check_missed_call(now)
    check_long_doubt(now)
    holds = [row[1:] for row in ask("HOLDS")]
    check_stray_backlog(now - 3600)

    server.kill()
    server.wait()
    server = timed("restart", start)
    check_boards()
    assert ask("HISTORY K0-5")[-1] == last_visit
    assert [row[1:] for row in ask("HOLDS")] == holds
    assert [row[1] for row in ask("HISTORY quick") if row[-1] == str(LENGTH)] == ["unconfirmed", "served"]
    server.terminate()
    assert server.wait(30) == 0
finally:
    server.kill()
