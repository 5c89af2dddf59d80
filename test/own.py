# A pretend worker that has a shared mapping of its own: python3 own.py MEBIBYTES
# It writes the first 100 MiB, and computes for 2 seconds.
import mmap, sys, time

out = mmap.mmap(-1, int(sys.argv[1]) << 20)
for _ in range(100): out.write(b"y" * (1 << 20))
end = time.time() + 2
while time.time() < end: pass
