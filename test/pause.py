# Suspends a command for a while: python3 pause.py SIGNAL AFTER_SECONDS FOR_SECONDS COMMAND...
# It has a process group of its own, which gets the signal and then SIGCONT, as from a terminal.
import os, signal, subprocess, sys, time

name, after, length, *command = sys.argv[1:]
child = subprocess.Popen(command, preexec_fn=os.setpgrp)
time.sleep(float(after))
os.killpg(child.pid, signal.Signals[name])
time.sleep(float(length))
os.killpg(child.pid, signal.SIGCONT)
sys.exit(child.wait())
