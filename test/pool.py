# A pretend pool: python3 pool.py STORE_MEBIBYTES WORKERS MEBIBYTES [TASK_SECONDS...]
# It forks a store that fills its memory and sleeps, unless its size is 0, and then the workers.
# Each fills its memory, takes one task if there's any left, and stays until the end. By default
# there's a task of 3 seconds for each.
import multiprocessing.managers, multiprocessing.util, os, sys, time

store, workers, mebibytes = map(int, sys.argv[1:4])
tasks = [float(seconds) for seconds in sys.argv[4:]] or [3] * workers
multiprocessing.set_start_method("fork")

def fill(mebibytes):
    global held
    held = b"x" * (mebibytes << 20)

def start(mebibytes):
    if all_forked:
        turn = all_forked.wait()
        multiprocessing.util.Finalize(None, time.sleep, [0.02 * (turn + 1)], exitpriority=0)
    fill(mebibytes)

def compute(seconds):
    stop = time.time() + seconds
    while time.time() < stop: pass

if store:
    manager = multiprocessing.managers.SyncManager()
    manager.start(fill, [store])

# An idle worker is only a helper if it's there whenever half of the pool is busy. Workers are busy
# as they start and exit too, so if any will be idle, they come and go one at a time.
all_forked = None
if len(tasks) < workers:
    all_forked = multiprocessing.Barrier(workers)
    os.register_at_fork(after_in_parent=lambda: time.sleep(0.02))

with multiprocessing.Pool(workers, start, [mebibytes]) as pool:
    pool.map(compute, tasks, 1)
    if all_forked:
        pool.close()
        pool.join()
