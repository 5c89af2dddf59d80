# A pretend script that shares a table: python3 share.py TABLE_MEBIBYTES WORKERS MEBIBYTES [COPIES]
# It fills the table, forks its workers and waits. Each fills its own memory, and computes for 3
# seconds. With COPIES, it forks that many copies of itself, and they fork the workers.
import os, sys, time

table, workers, mebibytes, *copies = map(int, sys.argv[1:])

def fork(count, work):
    for _ in range(count):
        if os.fork() == 0:
            work()
            os._exit(0)
    for _ in range(count): os.wait()

def compute():
    own = b"x" * (mebibytes << 20)
    stop = time.time() + 3
    while time.time() < stop: pass

held = b"x" * (table << 20)
if copies: fork(copies[0], lambda: fork(workers, compute))
else: fork(workers, compute)
