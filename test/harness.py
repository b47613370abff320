# What the Python scripts share. With no #! line, this file isn't run as a test itself.
import os
import socket
import subprocess
import time
from concurrent.futures import ProcessPoolExecutor
from contextlib import contextmanager

ADDRESS = ("127.0.0.1", int(os.environ["PORT"]))
FLOOD_COUNT = 3


@contextmanager
def server(*flags):
    """Runs the built server, which is listening by the time that the block begins."""
    command = [os.environ["PROGRAM"], "--listen", "%s:%d" % ADDRESS, *flags]
    with subprocess.Popen(command, stdout=subprocess.PIPE) as process:
        try:
            process.stdout.readline()
            yield
        finally:
            process.terminate()


def connect():
    return socket.create_connection(ADDRESS, timeout=60)


def flood_beside_a_bystander(flood, question, patience_seconds):
    """Runs flood(0), flood(1) and so on at once, while a newcomer keeps asking something that's
    refused outside a game. Fails if a flood does, or if the newcomer is kept waiting."""
    with connect() as bystander, bystander.makefile("rb") as replies:
        replies.readline()
        with ProcessPoolExecutor(FLOOD_COUNT) as pool:
            floods = [pool.submit(flood, number) for number in range(FLOOD_COUNT)]
            while not all(each.done() for each in floods):
                asked = time.monotonic()
                bystander.sendall(question)
                assert replies.readline() == b"ERROR You aren't in a duel yet.\n"
                assert time.monotonic() - asked < patience_seconds, "a flood held up a bystander"
                time.sleep(0.05)

            for each in floods:
                each.result()
