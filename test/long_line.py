#!/usr/bin/env python3
# Players who pour out endless lines get one error each, and don't hold up anybody else.
import os
import socket
import subprocess
import time
from concurrent.futures import ProcessPoolExecutor

FLOOD_SECONDS = 5
port = int(os.environ["PORT"])


def flood(code):
    client = socket.create_connection(("127.0.0.1", port), timeout=60)
    client.sendall(b"play %d\n" % code)
    piece, end = b"x" * (1 << 22), time.monotonic() + FLOOD_SECONDS
    while time.monotonic() < end:
        client.sendall(piece)
    client.sendall(b"\nquit\n")
    return client.makefile("rb").readlines()[2:]


if __name__ == "__main__":
    command = [os.environ["PROGRAM"], "--listen", f"127.0.0.1:{port}"]
    with subprocess.Popen(command, stdout=subprocess.PIPE) as server, ProcessPoolExecutor(3) as pool:
        try:
            server.stdout.readline()
            bystander = socket.create_connection(("127.0.0.1", port), timeout=60)
            replies = bystander.makefile("rb")
            replies.readline()

            floods = [pool.submit(flood, code) for code in range(3)]
            while not all(each.done() for each in floods):
                asked = time.monotonic()
                bystander.sendall(b"hold\n")
                assert replies.readline() == b"ERROR You aren't in a duel yet.\n"
                assert time.monotonic() - asked < FLOOD_SECONDS / 2, "a flood held up a bystander"
                time.sleep(0.05)

            for each in floods:
                assert each.result() == [b"ERROR That line is too long.\n", b"BYE\n"], each.result()
        finally:
            server.terminate()
