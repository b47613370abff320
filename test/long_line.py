#!/usr/bin/env python3
# Players who pour out endless lines get one error each, and don't hold up anybody else.
import time

import harness

FLOOD_SECONDS = 5


def flood(code):
    client = harness.connect()
    client.sendall(b"play %d\n" % code)
    piece, end = b"x" * (1 << 22), time.monotonic() + FLOOD_SECONDS
    while time.monotonic() < end:
        client.sendall(piece)
    client.sendall(b"\nquit\n")
    heard = client.makefile("rb").readlines()[2:]
    assert heard == [b"ERROR That line is too long.\n", b"BYE\n"], heard


if __name__ == "__main__":
    with harness.server():
        harness.flood_beside_a_bystander(flood, b"hold\n", FLOOD_SECONDS / 2)
