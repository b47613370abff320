#!/usr/bin/env python3
# Players who pour out `cpa` in the last turn of the longest game gain no time, and don't hold up
# anybody else.
import threading
import time

import harness

ORDER_SECONDS = 3
SLACK_SECONDS = 5


def flood(_number):
    client = harness.connect()
    client.sendall(b"practise far\n" + b"hold\n" * 99)
    lines = client.makefile("rb")
    next(line for line in lines if line.startswith(b"TURN 100:"))
    assert next(lines) == b"RADAR range 40.1 nm, bearing 000 relative\n"

    is_over, deadline = threading.Event(), time.monotonic() + ORDER_SECONDS + SLACK_SECONDS

    def ask():
        while not is_over.is_set() and time.monotonic() < deadline:
            client.sendall(b"cpa\n" * 1000)

    asker = threading.Thread(target=ask)
    asker.start()
    answers = 0
    while (line := next(lines)) == b"CPA 0.0 nm in 1203 min\n":
        answers += 1

    is_over.set()
    assert time.monotonic() < deadline, "a flood gained time"
    assert answers > 0 and line == b"OVER Alpha gave no order in time.\n", line
    assert lines.read().count(b"RULING") == 2 * 99
    asker.join()


if __name__ == "__main__":
    with open("far.txt", "w") as file:
        file.write("far own 0 99 target 0 50 going 0 97\n")

    flags = ["--exercises", "far.txt", "--turns", "100", "--order-time", f"{ORDER_SECONDS}s"]
    with harness.server(*flags):
        harness.flood_beside_a_bystander(flood, b"cpa\n", ORDER_SECONDS / 2)
