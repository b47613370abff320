#!/usr/bin/env python3
# A player on a slow link, who types another line after the duel has ended, gets the whole replay.
import os
import socket
import subprocess
import time

TURNS = 100
port = int(os.environ["PORT"])


def join(buffer_size):
    client = socket.socket()
    client.setsockopt(socket.SOL_SOCKET, socket.SO_RCVBUF, buffer_size)
    client.settimeout(60)
    client.connect(("127.0.0.1", port))
    client.sendall(b"play\n")
    return client


def read_through(client, ending):
    heard = b""
    while not heard.endswith(ending):
        piece = client.recv(1 << 16)
        assert piece, f"the server hung up after: {heard}"
        heard += piece
    return heard


command = [os.environ["PROGRAM"], "--listen", f"127.0.0.1:{port}", "--turns", str(TURNS)]
with subprocess.Popen(command, stdout=subprocess.PIPE) as server:
    try:
        server.stdout.readline()

        # Most of the replay won't fit in the slow player's buffer, and stays with the server.
        slow, quick = join(2048), join(1 << 17)
        for _ in range(TURNS):
            for client in (slow, quick):
                read_through(client, b"relative\n")
                client.sendall(b"order 0 0\n")

        replay = read_through(quick, b"BYE\n").partition(b"OVER")[2]
        assert replay.count(b"RULING") == 2 * TURNS

        time.sleep(4)
        slow.sendall(b"hold\n")
        time.sleep(0.3)
        assert read_through(slow, b"BYE\n").partition(b"OVER")[2] == replay
    finally:
        server.terminate()
