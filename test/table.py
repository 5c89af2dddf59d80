# A pretend script that shares a table of 400 MiB with eight workers: python3 table.py
# Each writes 64 MiB to a mapped file of its own, prints a line, and computes for 3 seconds.
import mmap, os, tempfile, time

table = b"x" * (400 << 20)
for i in range(8):
    if os.fork(): continue
    file = tempfile.TemporaryFile(dir=".")
    file.truncate(64 << 20)
    out = mmap.mmap(file.fileno(), 0)
    for _ in range(64): out.write(b"y" * (1 << 20))
    os.write(1, b"written\n")
    end = time.time() + 3
    while time.time() < end: pass
    os._exit(0)
for i in range(8): os.wait()
