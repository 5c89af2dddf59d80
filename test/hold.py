# A pretend script: python3 hold.py MEBIBYTES COPIES COMMAND...
# It fills its memory, starts some copies of a command at once, and sleeps until they end. With
# FORK set, it starts them by fork and not vfork.
import os, subprocess, sys

held = b"x" * (int(sys.argv[1]) << 20)
before = os.getpid if "FORK" in os.environ else None
for child in [subprocess.Popen(sys.argv[3:], preexec_fn=before) for _ in range(int(sys.argv[2]))]:
    child.wait()
