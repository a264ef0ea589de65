#!/usr/bin/env python3
"""Runs the built server on a large shop: real sockets, a kill, and the bytes in its files.

The test runner sets PROGRAM and PORT. An argument gives another number of customers.
"""
import json
import os
import pathlib
import socket
import subprocess
import sys
import time
from concurrent.futures import ThreadPoolExecutor

CUSTOMERS = int(sys.argv[1]) if len(sys.argv) > 1 else 10_000
RECORDS = 4 * CUSTOMERS + 1
PORT = int(os.environ["PORT"])
POLICY = pathlib.Path(__file__).resolve().parent.parent / "sample" / "policy.json"
TOKEN = "a-token-for-this-test-only"


def write_dataset():
    """Everyone has an order to one parcel locker, and customer 0 has as many as all the others."""
    records = [{"id": "LOCKER", "kind": "address", "fields": {"street": "Packstation 101"}}]
    for n in range(CUSTOMERS):
        records += [
            {"id": f"A{n}", "kind": "address", "fields": {"street": f"Street of {n}."}},
            {"id": f"C{n}", "kind": "customer", "date": "2001-01-01", "links": {"home": f"A{n}"},
             "fields": {"name": "Max Mustermann", "email": f"max{n}@example.org"}},
        ]
        for order, owner, date in [(f"O{n}", n, "2001-01-01"), (f"BULK{n}", 0, "2999-01-01")]:
            records.append({
                "id": order, "kind": "order", "owner": f"C{owner}", "date": date,
                "fields": {"items": "1 kettle", "delivery_note": f"Note from {owner}."},
                "links": {"ship_to": "LOCKER"},
            })
    pathlib.Path("dataset.json").write_text(json.dumps({"records": records}))


def launch(*flags):
    return subprocess.Popen(
        [os.environ["PROGRAM"], "--port", str(PORT), "--policy", POLICY, *flags],
        env={**os.environ, "OFFICERS": f"olga:{TOKEN}"}, stdout=subprocess.PIPE)


def start(*flags):
    began = time.monotonic()
    server = launch(*flags)
    assert server.stdout.readline().startswith(b"listening"), "the server didn't start"
    print(f"{time.monotonic() - began:6.2f}s to start")
    return server


class Console:
    def __init__(self):
        connection = socket.create_connection(("127.0.0.1", PORT), timeout=120)
        self.file = connection.makefile("rw", encoding="utf-8")
        self.send(f"LOGIN {TOKEN}")

    def send(self, command):
        """Returns the reply's last line, which has to begin with OK. The others go in `lines`."""
        began = time.monotonic()
        print(command, file=self.file, flush=True)
        self.lines = []
        while (line := self.file.readline()).startswith("  "):
            self.lines.append(line[2:-1])
        assert line.startswith("OK"), f"{command} gave {line!r}"
        if (seconds := time.monotonic() - began) > 0.1:
            print(f"{seconds:6.2f}s for {command}")
        return line.strip()

    def erase(self, customer):
        request = self.send(f"OPEN {customer}").split()[2]
        self.send(f"VERIFY {request} postident passed")
        self.send(f"INSPECT {request}")
        code = self.send(f"PLAN {request}").split()[-1]
        return self.send(f"CONFIRM {request} {code}")


def is_on_disk(value):
    files = [path for path in pathlib.Path("data").rglob("*") if path.is_file()]
    return any(value.encode() in path.read_bytes() for path in files)


def values_of(n):
    return [f"max{n}@example.org", f"Street of {n}.", f"Note from {n}."]


def imported(added, skipped):
    return f"OK imported: {added} records added, {skipped} skipped, 0 links blanked, 0 holds placed"


def check_long_name(console):
    words = ["Krüger"] * (10 * CUSTOMERS)
    account = {"id": "LONG", "kind": "customer", "date": "2001-01-01", "links": {"home": "LOCKER"},
               "fields": {"name": "\r\n".join(words)}}
    pathlib.Path("long.json").write_text(json.dumps({"records": [account]}))
    assert console.send("IMPORT long") == imported(1, 0)
    console.erase("LONG")
    name = " ".join(words)
    assert console.lines[:3] == [name, "Packstation 101", ""] and f"Dear {name}," in console.lines
    assert not is_on_disk("Krüger")


def check_held_customer(console):
    console.send("HOLD C0 litigation")
    holds = [{"record": f"C{n}", "ground": "litigation"} for n in range(CUSTOMERS)]
    pathlib.Path("holds.json").write_text(json.dumps({"records": [], "holds": holds}))
    for placed in [CUSTOMERS, 0]:
        assert console.send("IMPORT holds").endswith(f" {placed} holds placed")
    console.send("RELEASE HOLD-1")
    assert console.erase("C0").endswith(": 0 fields deleted, 0 blanked, 0 restricted")
    assert "Even if that ends sooner, we must keep the following until 3005-12-31," in console.lines
    assert f"  - {CUSTOMERS:,} orders: items, ship to" in console.lines


write_dataset()
server = start("--dataset", "dataset.json")
try:
    console = Console()
    assert console.send("FIND max mustermann") == f"OK {CUSTOMERS} found"
    assert console.erase("C0").endswith(f"{2 * CUSTOMERS} restricted")
    with ThreadPoolExecutor(8) as pool:
        list(pool.map(lambda n: Console().erase(f"C{n}"), range(1, 9)))

    server.kill()
    server.wait()
    assert not any(is_on_disk(value) for n in range(9) for value in values_of(n))
    assert all(is_on_disk(value) for value in values_of(9) + ["Packstation 101"])

    server = launch("--dataset", "dataset.json")
    assert server.stdout.readline() == b"" and server.wait() == 2, "a second load wasn't refused"

    server = start("--imports", ".")
    console = Console()
    assert console.send("IMPORT dataset") == imported(0, RECORDS)
    assert not any(is_on_disk(value) for n in range(9) for value in values_of(n))
    assert console.send("FIND max mustermann") == f"OK {CUSTOMERS - 9} found"
    assert console.send("LETTER REQ-1") == "OK letter 1 of 1"
    assert console.send("DUE") == "OK 0 listed"
    check_long_name(console)
    server.terminate()
    assert server.wait(timeout=30) == 0, "the server didn't stop cleanly"

    pathlib.Path("empty.json").write_text('{"records": []}')
    server = start("--dataset", "empty.json", "--data", "other", "--imports", ".")
    console = Console()
    assert console.send("IMPORT dataset") == imported(RECORDS, 0)
    assert console.send("FIND max mustermann") == f"OK {CUSTOMERS} found"
    check_held_customer(console)
finally:
    server.kill()
