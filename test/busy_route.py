#!/usr/bin/env python3
"""Runs the built program, $PROGRAM, live on a route of 200 stops and 60 buses with a day of records
and months of holds. It sends some records late, has a third of the buses' holds marked, gives and
cancels a hold while a bus is overdue, and checks the log."""
import csv
import datetime
import fcntl
import json
import os
import pty
import select
import struct
import subprocess
import termios
import time

STOPS, BUSES, RUN, HOURS, LIMIT = 200, 60, 60, 24, 300
LAP = STOPS * RUN
OLD_HOLDS = 200_000

stops = [
    {
        "id": f"S{number}",
        "name": f"Stop {number}",
        "run_seconds": RUN - 10,
        "riders_per_hour": 60,
        "alighting_percent": 20,
        "is_approved": number % 3 == 0,
    }
    for number in range(STOPS)
]
with open("route.json", "w") as file:
    times = {"hold_limit_seconds": LIMIT, "door_seconds": 5, "boarding_seconds": 1.5}
    json.dump({"name": "Orbital", "stops": stops, **times}, file)

# Every third bus runs 20 s behind the one in front. The file is in order of bus, and not of time.
# The last 50 minutes have every other record held back, and one more bus has broken down.
# Every tenth bus has no counter, and the others' counts drop out for the records that are held back.
now = int(time.time())
late, unhelpful = [], []


def record(second, bus, call, has_count=True):
    stamp = datetime.datetime.fromtimestamp(second, datetime.timezone.utc).isoformat()
    aboard = 12 if has_count and bus % 10 != 0 else ""
    return f"{stamp},{bus},{bus}-{call // STOPS},S{call % STOPS},{aboard}\n"


with open("feed.csv", "w") as file:
    file.write("time,bus,trip,stop,aboard\n")
    for bus in range(BUSES):
        start = now - HOURS * 3600 + bus * LAP // BUSES - (180 if bus % 3 == 0 else 0)
        for call, second in enumerate(range(start, now, RUN)):
            if call % 2 == 1 and now - 3000 < second < now - RUN:
                late.append(record(second, bus, call, has_count=False))
            else:
                file.write(record(second, bus, call))
        # Later, each bus with a long gap in front is given a hold, if its trip has a stop for one.
        stop = (call % STOPS + 6) // 3 * 3
        if bus % 3 == 1 and stop < STOPS:
            unhelpful.append(f"later,{bus},{bus}-{call // STOPS},S{stop},{LIMIT},,\n")
    file.write(record(now - 300, BUSES + 1, 100))

with open("holds.csv", "w") as file:
    file.write("time,bus,trip,stop,seconds\n")
    file.writelines(f"earlier,{n % BUSES},old-{n:06},S0,60\n" for n in range(OLD_HOLDS))

keyboard, terminal = pty.openpty()
fcntl.ioctl(terminal, termios.TIOCSWINSZ, struct.pack("4H", 60, 200, 0, 0))
options = ["--route", "route.json", "--live", "feed.csv", "--holds", "holds.csv"]
program = subprocess.Popen([os.environ["PROGRAM"], *options], stdin=terminal, stdout=terminal)
os.close(terminal)


def wait_for(text):
    output, began = b"", time.monotonic()
    while text not in output:
        assert time.monotonic() - began < 40, f"it didn't show {text}"
        if select.select([keyboard], [], [], 1)[0]:
            output += os.read(keyboard, 65536)
    print(f"{text.decode()} after {time.monotonic() - began:.2f} s")


try:
    wait_for(b"offers")
    # The bad line shows when the late records have been read, and has to be the only one skipped.
    with open("feed.csv", "a") as file:
        file.writelines([*late, "oops\n"])
    wait_for(b"Skipped 1,")
    os.write(keyboard, b"n\r")
    wait_for(b"Tell")
    with open("holds.csv", "a") as file:
        file.writelines(unhelpful)
    wait_for(b"marked")
    os.write(keyboard, b"cq")
    try:
        while os.read(keyboard, 65536):
            pass
    except OSError:
        pass  # On Linux, this is how a read says that the program has closed the terminal.
    assert program.wait() == 0
finally:
    program.kill()

with open("holds.csv") as file:
    rows = list(csv.DictReader(file))
assert len(rows) == OLD_HOLDS + 1 + len(unhelpful)
hold = rows[OLD_HOLDS]
assert [row for row in rows if row["cancelled"] or row["served"]] == [hold]
assert 0 <= int(hold["served"]) <= int(hold["seconds"]), hold
# Either bus of a bunched pair may be held, since the other can pass it.
assert int(hold["bus"]) % 3 != 1, "a bus with a long gap in front was held"
assert int(hold["bus"]) % 10 != 0, "a bus with no count was held"
assert int(hold["stop"][1:]) % 3 == 0 and 0 < int(hold["seconds"]) <= LIMIT, hold
