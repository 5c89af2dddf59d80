# A pretend pool: python3 pool.py STORE_MEBIBYTES WORKERS MEBIBYTES [TASK_SECONDS...]
# It forks a store that fills its memory and sleeps, unless its size is 0, and then the workers.
# Each fills its memory, takes one task if there's any left, and stays until the end. By default
# there's a task of 3 seconds for each.
import multiprocessing.managers, sys, time

store, workers, mebibytes = map(int, sys.argv[1:4])
tasks = [float(seconds) for seconds in sys.argv[4:]] or [3] * workers
multiprocessing.set_start_method("fork")

def fill(mebibytes):
    global held
    held = b"x" * (mebibytes << 20)

def compute(seconds):
    stop = time.time() + seconds
    while time.time() < stop: pass

if store:
    manager = multiprocessing.managers.SyncManager()
    manager.start(fill, [store])
with multiprocessing.Pool(workers, fill, [mebibytes]) as pool:
    pool.map(compute, tasks, 1)
