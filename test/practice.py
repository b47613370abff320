#!/usr/bin/env python3
# The built server lists a huge file of exercises, and a class plays the longest one at once.
from concurrent.futures import ThreadPoolExecutor

import harness

STUDENTS = 100
TRIES = 3

# The list is larger than a connection's memory limit.
names = [f"{i:032}" for i in range(100_000)]
turns = " ".join(f"turn {n} {n * 3} 99" for n in range(1, 101))
with open("set.txt", "w") as file:
    file.writelines(f"{name} own 0 1 target 0 1.1 going 0 1\n" for name in names)
    file.write(f"longest own 180 99 target 180 50 going 0 99 {turns}\n")


def hear(lines):
    with harness.connect() as client:
        client.sendall(f"{lines}quit\n".encode())
        return client.makefile().read()


with harness.server("--turns", "100", "--exercises", "set.txt"):
    assert hear("exercises\n").splitlines()[1] == " ".join(["EXERCISES", *names, "longest"])

    holds = "hold\n" * 100
    welcome, alone = hear("practise longest\n" + holds).removesuffix("BYE\n").split("\n", 1)
    assert alone.count("RULING") == 200 and "RESULT Passed.\nREADY" in alone, alone

    lines = "practise longest\n" + holds + ("again\n" + holds) * (TRIES - 1)
    with ThreadPoolExecutor(STUDENTS) as pool:
        for heard in pool.map(hear, [lines] * STUDENTS):
            assert heard == f"{welcome}\n{alone * TRIES}BYE\n", heard
