# A pretend pool that fills one shared array of 400 MiB: python3 slices.py WORKERS [TASKS_EACH]
# Each of eight tasks fills its own slice, and computes for 2 seconds. With TASKS_EACH, a worker is
# replaced after that many tasks.
import mmap, multiprocessing, sys, time

workers, *tasks_each = map(int, sys.argv[1:])
multiprocessing.set_start_method("fork")
out = mmap.mmap(-1, 400 << 20)

def task(i):
    for m in range(50 * i, 50 * i + 50): out[m << 20:m + 1 << 20] = b"y" * (1 << 20)
    end = time.time() + 2
    while time.time() < end: pass

multiprocessing.Pool(workers, None, [], *tasks_each).map(task, range(8), 1)
