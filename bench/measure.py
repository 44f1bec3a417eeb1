"""Times builds on the season that season.py wrote, taking turns so that they share any noise.

    python3 bench/measure.py FOLDER ROUNDS PROGRAM...
"""
import pathlib
import statistics
import subprocess
import sys
import time

TARGETS = pathlib.Path(__file__).parent.parent / "examples" / "targets.csv"


def milliseconds(program, commands):
    start = time.perf_counter()
    for command in commands:
        subprocess.run([program, *command], stdout=subprocess.DEVNULL, check=True)
    return (time.perf_counter() - start) * 1000


def peak_megabytes(program, command):
    ran = subprocess.run(
        ["time", "-f", "%M", program, *command], stdout=subprocess.DEVNULL, stderr=subprocess.PIPE
    )
    return int(ran.stderr.split()[-1]) / 1024


folder, rounds, *programs = sys.argv[1:]
logs = sorted(pathlib.Path(folder).glob("*.csv"))
loads = {
    "report": [["report", *logs, "--targets", TARGETS, "--mast", "6"]],
    "made good": [["report", *logs, "--targets", TARGETS, "--mast", "6", "--made-good"]],
    "samples": [["samples", log, "--mast", "6"] for log in logs],
}
for name, commands in loads.items():
    times = [[milliseconds(program, commands) for program in programs] for _ in range(int(rounds))]
    for program, own in zip(programs, zip(*times)):
        peak = peak_megabytes(program, commands[0])
        print(f"{name:10}{statistics.median(own):8.1f} ms{peak:7.1f} MB  {program}")
