#!/usr/bin/env python3
# Players who pour out `cpa` in the last turn of the longest game gain no time, and don't hold up
# anybody else.
import os
import socket
import subprocess
import threading
import time
from concurrent.futures import ProcessPoolExecutor

ORDER_SECONDS = 3
SLACK_SECONDS = 5
port = int(os.environ["PORT"])


def flood():
    client = socket.create_connection(("127.0.0.1", port), timeout=60)
    client.sendall(b"practise far\n" + b"hold\n" * 99)
    lines = client.makefile("rb")
    next(line for line in lines if line.startswith(b"TURN 100:"))
    assert next(lines) == b"RADAR range 40.1 nm, bearing 000 relative\n"

    is_over, deadline = threading.Event(), time.monotonic() + ORDER_SECONDS + SLACK_SECONDS

    def ask():
        while not is_over.is_set() and time.monotonic() < deadline:
            client.sendall(b"cpa\n" * 1000)

    asker = threading.Thread(target=ask)
    asker.start()
    answers = 0
    while (line := next(lines)) == b"CPA 0.0 nm in 1203 min\n":
        answers += 1

    is_over.set()
    assert time.monotonic() < deadline, "a flood gained time"
    assert answers > 0 and line == b"OVER Alpha gave no order in time.\n", line
    assert lines.read().count(b"RULING") == 2 * 99
    asker.join()


if __name__ == "__main__":
    with open("far.txt", "w") as file:
        file.write("far own 0 99 target 0 50 going 0 97\n")

    command = [os.environ["PROGRAM"], "--listen", f"127.0.0.1:{port}", "--exercises", "far.txt"]
    command += ["--turns", "100", "--order-time", f"{ORDER_SECONDS}s"]
    with subprocess.Popen(command, stdout=subprocess.PIPE) as server, ProcessPoolExecutor(3) as pool:
        try:
            server.stdout.readline()
            bystander = socket.create_connection(("127.0.0.1", port), timeout=60)
            replies = bystander.makefile("rb")
            replies.readline()

            floods = [pool.submit(flood) for _ in range(3)]
            while not all(each.done() for each in floods):
                asked = time.monotonic()
                bystander.sendall(b"cpa\n")
                assert replies.readline() == b"ERROR You aren't in a duel yet.\n"
                assert time.monotonic() - asked < ORDER_SECONDS / 2, "a flood held up a bystander"
                time.sleep(0.05)

            for each in floods:
                each.result()
        finally:
            server.terminate()
