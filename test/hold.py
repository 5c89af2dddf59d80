# A pretend script: python3 hold.py MEBIBYTES COPIES COMMAND...
# It fills its memory, starts some copies of a command at once, and sleeps until they end.
import subprocess, sys

held = b"x" * (int(sys.argv[1]) << 20)
for child in [subprocess.Popen(sys.argv[3:]) for _ in range(int(sys.argv[2]))]:
    child.wait()
