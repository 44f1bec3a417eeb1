"""Writes a squad's season into a folder: 60 logs of three hours at ten samples a second.

    python3 bench/season.py FOLDER [COUNT]
"""
import math
import multiprocessing
import pathlib
import random
import sys

SETUPS = ["bench and tiller", "bucket and joystick", "sling and tiller", "sip and puff"]
SAMPLES = 3 * 3600 * 10


def plan(second):
    """Returns the wind angle to steer and whether the boat is resting, in a lap of 20 minutes."""
    second %= 1200
    if second < 720:  # A beat, with a tack every two minutes.
        return (45 if second // 120 % 2 == 0 else -45), False
    if second < 1140:  # A run, with a gybe.
        return (-150 if second < 930 else 150), False
    return 90, True


def write_log(folder, day):
    rng = random.Random(day)
    noise = lambda size: rng.gauss(0, size)
    vane = rng.choice([-1, 1]) * rng.uniform(2, 7)
    mean_wind, mean_from = rng.uniform(8, 14), rng.uniform(0, 360)
    gust = shift = 0.0
    angle, speed = 45.0, 3.0
    lines = ["time,speed,heading,lean,wind_angle,wind_speed,setup\n"]
    for sample in range(SAMPLES):
        second = sample / 10
        setup = (sample // 12000 + day) % len(SETUPS)
        gust += noise(0.08) - gust / 300
        shift += noise(0.15) - shift / 900
        wind = min(max(mean_wind + gust, 6), 16)

        aim, is_resting = plan(second)
        turn = min(max(((aim - angle + 180) % 360 - 180) / 15, -1.5), 1.5)
        angle += turn
        off_bow = math.radians(angle)
        pace = 0.2 if is_resting else 1.25 * math.sqrt(wind) * (0.92 + 0.025 * setup)
        speed += (pace * (1 - abs(turn) / 2) - speed) / 40
        lean = -1.6 * wind * math.sin(off_bow) + 2 * math.sin(second * 1.6)

        ahead = wind * math.cos(off_bow) + speed
        across = wind * math.sin(off_bow) * math.cos(math.radians(lean))
        lines.append("%.1f,%.2f,%.1f,%.1f,%.1f,%.2f,%s\n" % (
            1_780_000_000 + day * 86400 + second,
            abs(speed + noise(0.05)),
            (mean_from + shift - angle + noise(1)) % 360,
            lean + noise(0.2),
            (math.degrees(math.atan2(across, ahead)) + vane + noise(2) + 180) % 360 - 180,
            abs(math.hypot(ahead, across) + noise(0.3)),
            SETUPS[setup],
        ))
    (folder / f"day{day + 1:02}.csv").write_text("".join(lines))


if __name__ == "__main__":
    folder = pathlib.Path(sys.argv[1])
    folder.mkdir(parents=True, exist_ok=True)
    count = int(sys.argv[2]) if len(sys.argv) > 2 else 60
    with multiprocessing.Pool() as pool:
        pool.starmap(write_log, [(folder, day) for day in range(count)])
