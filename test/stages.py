# Reads the stages of a report on standard input: python3 stages.py VIEW
#
#   proposals   2x1x2, for each stage that has one
#   rough       6 x 2 as 2 x 1, 200 MiB
#   exact       3s from 0s: 6 x 2 as 2 x 1, 203 MiB
#   sizes SEEN PROPOSED MEBIBYTES...
#
# The last figure is a worker's size, which is "small" if it's under 5 MiB. `rough` rounds it down
# to 100 MiB. `sizes` prints nothing, and fails unless the stage that was seen with those widths has
# that proposal, and its sizes are within a tenth of those.
import re, sys

ROW = r"^  (?:launchers|workers|pipeline|threads) .*?  +(\d+)(?: +(\d+))?"
UNITS = {"B": 2**-20, "KiB": 2**-10, "MiB": 1, "GiB": 2**10}

class Stage:
    def __init__(self, text):
        rows = re.findall(ROW, text, re.M)
        self.seen = " x ".join(seen for seen, _ in rows)
        self.proposed = " x ".join(proposed for _, proposed in rows if proposed)
        self.lasted, self.began = map(float, re.search(r"for ([\d.]+)s from ([\d.]+)s", text).groups())
        self.sizes = [float(size) for size in re.findall(r"(?:needs|about|at|and) ([\d.]+) MiB", text)]
        worker = re.search(r"([\d.]+) (\w+) for each worker", text)
        self.worker = worker and float(worker[1]) * UNITS[worker[2]]

    def summary(self, rounded):
        widths = f"{self.seen} as {self.proposed}"
        if self.worker is None: return widths
        return f"{widths}, small" if self.worker < 5 else f"{widths}, {rounded(self.worker)} MiB"

def check_sizes(stages, seen, proposed, *sizes):
    stage = next((stage for stage in stages if stage.seen == seen), None)
    if not stage: sys.exit("no stage has those widths")
    assert stage.proposed == proposed and len(stage.sizes) == len(sizes)
    assert all(abs(found - int(size)) <= int(size) / 10 for found, size in zip(stage.sizes, sizes))

def describe(stage, view):
    if view == "proposals": return stage.proposed.replace(" ", "")
    if view == "rough": return stage.summary(lambda size: int(size / 100) * 100)
    assert view == "exact"
    return f"{stage.lasted:.0f}s from {stage.began:.0f}s: {stage.summary(round)}"

view, *expected = sys.argv[1:]
stages = [Stage(text) for text in sys.stdin.buffer.read().decode(errors="replace").split("\nStage ")[1:]]
if view == "sizes":
    check_sizes(stages, *expected)
else:
    for stage in stages: print(describe(stage, view))
