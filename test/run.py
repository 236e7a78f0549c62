#!/usr/bin/env python3
"""Drives the built server over real sockets. PROGRAM is its path, and PORT is a free port."""
import contextlib
import os
import random
import signal
import socket
import subprocess
import time

PROGRAM = os.environ["PROGRAM"]
PORT = int(os.environ["PORT"])

# No reply may take this many seconds, whatever the network is doing. The slowest take under 0.1.
STALL = 1


@contextlib.contextmanager
def server(*options):
    command = [PROGRAM, "--listen", f"127.0.0.1:{PORT}", *options]
    with subprocess.Popen(command, stdout=subprocess.PIPE) as process:
        try:
            assert process.stdout.readline().startswith(b"listening on")
            yield process
            process.terminate()
            assert process.wait(10) == 0
        finally:
            process.kill()


class Client:
    def __init__(self):
        self.socket = socket.create_connection(("127.0.0.1", PORT), timeout=30)
        self.replies = self.socket.makefile()
        self.slowest = 0

    def ask(self, request):
        asked = time.monotonic()
        self.socket.sendall(f"{request}\n".encode())
        reply = self.replies.readline().rstrip()
        self.slowest = max(self.slowest, time.monotonic() - asked)
        assert self.slowest < STALL, f"{request} took {self.slowest:.2f} s"
        return reply

    def rows(self, request):
        status, count = self.ask(request).split()
        assert status == "OK", count
        return [fields(self.replies.readline()) for _ in range(int(count))]

    def add_and_send(self, station, arguments):
        assert self.ask(f"ADD {station}").startswith("OK")
        assert self.ask(f"SEND {station} any {arguments}").startswith("OK")

    def station(self, name):
        [row] = [row for row in self.rows("STATIONS") if row["station"] == name]
        return row


def fields(line):
    return dict(word.split("=") for word in line.removeprefix("OK ").split())


def check_many_clients():
    with server():
        clients = [Client() for _ in range(100)]
        for client in clients:
            assert len(client.rows("STRETCHES")) == 22
            client.socket.sendall(b"ADD storeroom\n")
        added = [int(fields(client.replies.readline())["carrier"]) for client in clients]
        assert sorted(added) == list(range(31, 131))


def wait_until(condition):
    deadline = time.monotonic() + 30
    while not condition():
        assert time.monotonic() < deadline
        time.sleep(0.05)


def check_jammed_delivery():
    with server("--speed", "100"):
        client = Client()
        assert client.ask("JAM acute-2/icu") == "OK"
        assert client.ask("SEND storeroom any icu stat fragile") == "OK journey=1 carrier=1"
        wait_until(lambda: client.rows("MISSING"))
        assert client.rows("MISSING")[0]["stretch"] == "acute-2/icu"
        assert client.ask("CLEAR acute-2/icu") == "OK"
        wait_until(lambda: "state=delivered" in client.ask("JOURNEY 1"))
        assert client.rows("UNLOAD icu") == [{"carrier": "1"}]
        wait_until(lambda: client.station("storeroom")["empties"] == "12")


def check_stall_is_not_made_up():
    with server() as process:
        client = Client()
        started = time.monotonic()
        before = float(fields(client.ask("STATUS"))["time"])
        process.send_signal(signal.SIGSTOP)
        time.sleep(2)
        process.send_signal(signal.SIGCONT)
        time.sleep(0.3)
        simulated = float(fields(client.ask("STATUS"))["time"]) - before
        assert simulated < time.monotonic() - started - 1, simulated


def check_refused(layout, error):
    with open("bad.layout", "w") as file:
        file.write(layout)
    command = [PROGRAM, "--listen", f"127.0.0.1:{PORT}", "--layout", "bad.layout"]
    result = subprocess.run(command, capture_output=True, text=True, timeout=30)
    assert result.returncode == 2 and error in result.stderr, result


def check_starts(layout, station):
    with open("good.layout", "w") as file:
        file.write(layout)
    with server("--layout", "good.layout"):
        assert [row["station"] for row in Client().rows("STATIONS")] == [station]


def check_layouts():
    check_refused("zone z\ndiverter d on z 1m\n", "line 2 of the layout: a length")
    tubes = "zone a\ndiverter d on a 4m\n"
    check_refused("", "no stations")
    check_refused(tubes, "no stations")
    check_starts(f"{tubes}station s on d 4m bin 1 empties 1\n", "s")
    check_refused(f"{tubes}station - on d 4m bin 1 empties 1\n", "line 3")
    check_starts(f"{tubes}station x-ray on d 4m bin 1 empties 1\n", "x-ray")


def write_zones(file):
    """Writes as many zones as a layout may have, each with one diverter."""
    for i in range(64):
        file.write(f"zone z{i}\ndiverter d{i} on z{i} 4m\n")


def write_row_of_zones(file, bay_places):
    write_zones(file)
    for i in range(63):
        file.write(f"bay b{i} on d{i} 4m and d{i + 1} 4m places {bay_places}\n")


def write_largest_layout(path, bay_places):
    """Writes 64 zones in a row, with 2,000 names and 2,000 carriers. Returns the stations."""
    stations = [f"station-{i:032}" for i in range(2000 - 64 - 64 - 63)]
    with open(path, "w") as file:
        write_row_of_zones(file, bay_places)
        for i, name in enumerate(stations):
            empties = 2 if i < 2000 - len(stations) else 1
            file.write(f"station {name} on d{i % 64} 4m bin 4 empties {empties}\n")
    return stations


def check_largest_network(bay_places):
    stations = write_largest_layout("largest.layout", bay_places)
    rng = random.Random(1)
    with server("--layout", "largest.layout", "--speed", "100"):
        client = Client()
        assert client.ask(f"ADD {stations[0]}") == "ERR too_many_carriers"
        started = time.monotonic()
        for i, station in enumerate(stations):
            destination = stations[(i + rng.randrange(1, len(stations))) % len(stations)]
            assert client.ask(f"SEND {station} any {destination} routine").startswith("OK")
        print(f"sent in {time.monotonic() - started:.1f} s, slowest reply {client.slowest:.2f} s")

        # Block some zones, and move carriers about, so that there are empties to spare as well.
        for zone in rng.sample(range(64), 8):
            assert client.ask(f"JAM z{zone}/d{zone}") == "OK"
        wait_until(lambda: client.rows("MISSING"))
        waiting = [row for row in client.rows("JOURNEYS") if row["at"].startswith("rack:")]
        for row in waiting[::4]:
            if client.ask(f"REMOVE {row['carrier']}") == "OK":
                assert client.ask(f"ADD {rng.choice(stations)}").startswith("OK")
        print(f"with jams, slowest reply {client.slowest:.2f} s")

        for row in client.rows("JOURNEYS")[::20]:
            client.ask(f"REDIRECT {row['journey']} {rng.choice(stations)}")
        print(f"redirected, slowest reply {client.slowest:.2f} s")

        for poll in "JOURNEYS STATIONS FULL MISSING BAYS ZONES DIVERTERS STRETCHES".split():
            client.rows(poll)
        assert len(client.rows("CARRIERS")) == 2000


def check_shortages_behind_a_jam():
    """Has 1,600 stations run out in a blocked zone, while every other zone has empties to spare."""
    with open("cut-off.layout", "w") as file:
        write_row_of_zones(file, bay_places=2)
        for i in range(1600):
            file.write(f"station ward{i} on d63 4m bin 4 empties 1\n")
        for i in range(63):
            file.write(f"station from{i} on d{i} 4m bin 4 empties 0\n")
            file.write(f"station to{i} on d{i} 200m bin 4 empties 0\n")

    with server("--layout", "cut-off.layout", "--speed", "10"):
        client = Client()
        assert client.ask("JAM d63/ward0") == "OK"
        assert client.ask("SEND ward0 1 ward1 stat").startswith("OK")
        wait_until(lambda: client.rows("MISSING"))
        for carrier in range(2, 1601):
            assert client.ask(f"REMOVE {carrier}") == "OK"

        # These loads all land at about the same time, and each landing makes a new plan.
        for i in range(63):
            client.add_and_send(f"from{i}", f"to{i} routine")
        for i in range(63):
            assert client.ask(f"ADD from{i}").startswith("OK")
        wait_until(lambda: client.ask("STATUS").endswith("journeys=1"))
        print(f"behind a jam, slowest reply {client.slowest:.2f} s")


def check_longest_chain_of_stand_ins():
    stations = write_largest_layout("largest.layout", bay_places=2)
    with server("--layout", "largest.layout"):
        client = Client()
        for station, stand_in in zip(stations, stations[1:]):
            assert client.rows(f"CLOSE {station} {stand_in}") == []
        assert client.ask(f"SEND {stations[1]} any {stations[0]} stat").endswith(stations[-1])
        assert len(client.rows("STATIONS")) == len(stations)
        assert client.ask(f"OPEN {stations[0]}") == "OK"
        print(f"all closed, slowest reply {client.slowest:.2f} s")


def check_largest_retry():
    """Has 1,800 loads wait for closed stations, until one CLOSE gives them all a way to go."""
    wards = [f"ward{i}" for i in range(1800)]
    with open("wards.layout", "w") as file:
        write_row_of_zones(file, bay_places=1000)
        file.write("station store on d0 10000m bin 1 empties 0\n")
        for name in wards + ["lab"]:
            file.write(f"station {name} on d63 4m bin 1000 empties 0\n")

    with server("--layout", "wards.layout"):
        client = Client()
        for station in ["lab"] + wards:  # The first load keeps the store's blower busy.
            client.add_and_send("store", f"{station} urgent")
        for ward in wards:
            assert client.rows(f"CLOSE {ward} store") == []
        assert client.rows("CLOSE store lab") == []
        assert [row["to"] for row in client.rows("JOURNEYS")] == ["lab"] * 1801
        print(f"tried again, slowest reply {client.slowest:.2f} s")


def check_longest_outages():
    """Has 1,000 stations wait over 300 s for empties, and then takes back the ones promised."""
    with open("out.layout", "w") as file:
        write_row_of_zones(file, bay_places=1000)
        for i in range(63):
            file.write(f"station store{i} on d{i} 10000m bin 1 empties 0\n")
            file.write(f"station lab{i} on d{i} 10000m bin 1 empties 0\n")
        for i in range(1000):
            file.write(f"station ward{i} on d63 4m bin 1 empties 1\n")

    with server("--layout", "out.layout", "--speed", "100"):
        client = Client()
        for i in range(63):  # These keep each blower busy for 5,000 s.
            client.add_and_send(f"store{i}", f"lab{i} routine fragile")
        for carrier in range(1, 1001):
            assert client.ask(f"REMOVE {carrier}") == "OK"

        def now():
            return float(fields(client.ask("STATUS"))["time"])

        ran_out = now()
        spares = [fields(client.ask(f"ADD store{i % 63}"))["carrier"] for i in range(500)]
        wait_until(lambda: now() > ran_out + 300)
        for carrier in spares[::5]:
            assert client.ask(f"REMOVE {carrier}") == "OK"
        print(f"all out, slowest reply {client.slowest:.2f} s")


def check_reserves_everywhere():
    """Has every station of the largest network keep a reserve, and send to one of a few wards."""
    stations = write_largest_layout("largest.layout", bay_places=1000)
    wards = stations[:64]
    with server("--layout", "largest.layout", "--speed", "100"):
        client = Client()
        for station in stations:
            assert client.ask(f"RESERVE {station} on") == "OK"
        for i, station in enumerate(stations[64:]):
            assert client.ask(f"SEND {station} any {wards[i % 64]} urgent").startswith("OK")
        wait_until(lambda: len(client.rows("FULL")) == 64)
        assert {(row["holding"], row["reserved"]) for row in client.rows("FULL")} == {("3", "1")}

        stat = fields(client.ask(f"SEND {wards[1]} any {wards[0]} stat"))["journey"]
        wait_until(lambda: "state=delivered" in client.ask(f"JOURNEY {stat}"))
        assert client.rows(f"CLOSE {wards[2]} {wards[3]}") == []
        for ward in wards:
            assert client.ask(f"RESERVE {ward} off") == "OK"
        assert sum("reserved" in row for row in client.rows("STATIONS")) == len(stations) - 64
        print(f"all reserved, slowest reply {client.slowest:.2f} s")


def check_largest_forwarding():
    """Forwards 990 loads that have set out on long routes, with 1,000 stat ones ahead in line."""
    with open("fan.layout", "w") as file:
        write_zones(file)

        # 30 zones feed z30, whose blower is so slow that their loads pile up in the bays.
        for i in range(30):
            file.write(f"station from{i} on d{i} 4m bin 1 empties 0\n")
            file.write(f"bay b{i} on d{i} 4m and d30 10000m places 1000\n")
        for i in range(30, 63):
            file.write(f"bay b{i} on d{i} 10000m and d{i + 1} 4m places 1000\n")
        file.write("station hub on d30 4m bin 1 empties 0\n")
        for name in ["ward", "stand-in", "lab"]:
            file.write(f"station {name} on d63 4m bin 1000 empties 0\n")

    with server("--layout", "fan.layout", "--speed", "100"):
        client = Client()
        for i in range(990):
            client.add_and_send(f"from{i % 30}", "ward routine fragile")
        wait_until(lambda: client.station("ward")["incoming"] == "990")
        for _ in range(1000):
            client.add_and_send("hub", "lab stat fragile")
        assert client.rows("CLOSE ward stand-in") == []
        assert client.station("stand-in")["incoming"] == "990"
        assert client.ask("REDIRECT 990 from0") == "OK to=from0"
        print(f"forwarded, slowest reply {client.slowest:.2f} s")


check_many_clients()
check_jammed_delivery()
check_stall_is_not_made_up()
check_layouts()
check_largest_network(bay_places=2)
check_largest_network(bay_places=1000)
check_shortages_behind_a_jam()
check_longest_chain_of_stand_ins()
check_largest_retry()
check_longest_outages()
check_reserves_everywhere()
check_largest_forwarding()
