#!/usr/bin/env python3
# A player on a slow link gets the whole replay, whatever they send as the duel ends or afterward.
import socket
import time

import harness

TURNS = 100


def join(buffer_size):
    client = socket.socket()
    client.setsockopt(socket.SOL_SOCKET, socket.SO_RCVBUF, buffer_size)
    client.settimeout(60)
    client.connect(harness.ADDRESS)
    client.sendall(b"play\n")
    return client


def read_through(client, ending):
    heard = b""
    while not heard.endswith(ending):
        piece = client.recv(1 << 16)
        assert piece, f"the server hung up after: {heard}"
        heard += piece
    return heard


def types_after_the_end(slow, quick):
    slow.sendall(b"order 0 0\n")
    heard = read_through(quick, b"BYE\n")
    assert heard.count(b"RULING") == 2 * TURNS
    time.sleep(4)
    slow.sendall(b"hold\n")
    return heard


def is_in_a_long_line(slow, quick):
    slow.sendall(b"order 0 0\n" + b"x" * 100_000)
    heard = read_through(quick, b"BYE\n")
    slow.sendall(b"x" * 100_000)
    return heard


def stops_sending_after(unfinished):
    def end(slow, quick):
        slow.sendall(unfinished)
        slow.shutdown(socket.SHUT_WR)
        heard = read_through(quick, b"BYE\n")
        assert b"OVER Alpha has left the bridge." in heard
        assert heard.count(b"RULING") == 2 * (TURNS - 1)
        return heard

    return end


ENDINGS = [types_after_the_end, is_in_a_long_line]
ENDINGS += [stops_sending_after(unfinished) for unfinished in (b"", b"hold", b"x" * 100_000)]

with harness.server("--turns", str(TURNS)):
    for end in ENDINGS:
        # Most of the replay won't fit in the slow player's buffer, and stays with the server.
        slow = join(2048)
        read_through(slow, b"player.\n")
        quick = join(1 << 17)
        for turn in range(1, TURNS + 1):
            for client in (quick, slow):
                read_through(client, b"relative\n")
                if client is quick or turn < TURNS:
                    client.sendall(b"order 0 0\n")

        replay = end(slow, quick).partition(b"OVER")[2]
        time.sleep(0.3)
        assert read_through(slow, b"BYE\n").partition(b"OVER")[2] == replay
        slow.close()
        quick.close()
