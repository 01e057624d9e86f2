#!/usr/bin/env python3
"""Runs the built program, $PROGRAM, on a real folder, and compares its reports with a slow model."""
import contextlib
import functools
import os
import random
import shutil
import signal
import subprocess
import threading
import time

LIMITS = {60: (44, 46, 88), 15: (14, 15, 27)}
PROGRAM = os.environ["PROGRAM"]
OPTIONS = ["--hour", "44/46/88", "--quarter", "14/15/27"]
MIB = 1 << 20
AIRLINES = ["AF", "BA", "KL", "LH", "U2", "RYR"]


def clock(minute):
    return f"{minute // 60:02}:{minute % 60:02}"


def line(movement):
    minute, airline, number, direction = movement
    return f"{clock(minute)} {direction} {airline}{number}"


def schedule(airline, size, seed):
    rng = random.Random(f"{airline} {seed}")
    return [(rng.randrange(1440), airline, n, rng.choice(["ARR", "DEP"])) for n in range(size)]


def contents(movements):
    return "".join(line(each) + "\n" for each in movements) + "END\n"


def expected_report(schedules, problems=()):
    movements = sorted(each for own in schedules.values() for each in own)
    counted = ", ".join(f"{airline} {len(schedules[airline])}" for airline in sorted(schedules))
    lines, over = [f"Movements counted: {counted or 'none'}", *problems], set()
    measures = [("arrivals", ["ARR"]), ("departures", ["DEP"]), ("total", ["ARR", "DEP"])]
    for length, limits in LIMITS.items():
        for start in range(1440 - length + 1):
            inside = [each for each in movements if start <= each[0] < start + length]
            for (name, directions), limit in zip(measures, limits):
                held = [each for each in inside if each[3] in directions]
                if len(held) > limit:
                    over.add((length, start))
                    lines.append(
                        f"{length} min {clock(start)}-{clock(start + length - 1)} {name} "
                        f"{len(held)}, limit {limit}, beyond it: "
                        + ", ".join(map(line, held[limit:]))
                    )
    return lines + [f"Windows over a limit: {len(over)}"]


def expected_advice(schedules, reach):
    placed, full = {"ARR": [0] * 1440, "DEP": [0] * 1440}, set()

    def place(minute, direction):
        """Places a movement if it fits. A time that's once full stays so."""
        if (minute, direction) in full:
            return False
        placed[direction][minute] += 1
        for length, limits in LIMITS.items():
            for start in range(max(minute - length + 1, 0), minute + 1):
                counts = [sum(own[start : start + length]) for own in placed.values()]
                if any(count > limit for count, limit in zip([*counts, sum(counts)], limits)):
                    placed[direction][minute] -= 1
                    full.add((minute, direction))
                    return False
        return True

    @functools.cache
    def marks_near(minute):
        marks = [mark for mark in range(0, 1440, 5) if abs(mark - minute) <= reach]
        return sorted(marks, key=lambda mark: (abs(mark - minute), -mark))

    movements = sorted(each for own in schedules.values() for each in own)
    lines, offered = [], 0
    for each in [each for each in movements if not place(each[0], each[3])]:
        to = next((mark for mark in marks_near(each[0]) if place(mark, each[3])), None)
        if to is None:
            lines.append((each[1], f"No free time for {line(each)} within {reach} min"))
        else:
            lines.append((each[1], f"Move {line(each)} to {clock(to)} ({to - each[0]:+} min)"))
            offered += 1
    lines.sort(key=lambda pair: pair[0])
    return [text for _, text in lines] + [f"Offers: {offered}, no free time: {len(lines) - offered}"]


def reports():
    with open("reports") as file:
        whole = [report.split("\n") for report in file.read().split("\n\n")[:-1]]
    assert all(report[0].startswith("Recheck at ") for report in whole)
    return [report[1:] for report in whole]


def wait_until(is_done, complaint, seconds=30):
    deadline = time.monotonic() + seconds
    while not is_done():
        assert time.monotonic() < deadline, f"{complaint}: {[each[:3] for each in reports()[-1:]]}"
        time.sleep(0.002)


def wait_for_report(schedules, problems=()):
    expected = expected_report(schedules, problems)
    wait_until(lambda: reports()[-1:] == [expected], f"the last report isn't {expected[:3]}")


def write(path, text, pause=0):
    with open(path, "w") as file:
        for at in range(0, len(text), 1000):
            file.write(text[at : at + 1000])
            file.flush()
            time.sleep(pause)


@contextlib.contextmanager
def new_folder():
    """Makes an empty drop folder for one test, and removes it afterwards."""
    os.mkdir("drop")
    try:
        yield
    finally:
        shutil.rmtree("drop", ignore_errors=True)


@contextlib.contextmanager
def watching(path="drop", cwd=None):
    """Runs a watcher on an empty folder, from its first report."""
    with new_folder(), open("reports", "w") as out, open("log", "w") as log:
        watcher = subprocess.Popen([PROGRAM, path, *OPTIONS], cwd=cwd, stdout=out, stderr=log)
        try:
            wait_until(reports, "there was no first report")
            yield watcher
        finally:
            watcher.kill()
            watcher.wait()


def run_once(files, options):
    """Returns the exit status and the report of --once, for a folder with these airlines' texts."""
    with new_folder():
        for airline, text in files.items():
            with open(f"drop/{airline}.txt", "wb") as file:
                file.write(text.encode())
        command = [PROGRAM, "drop", *options, "--once"]
        done = subprocess.run(command, stdout=subprocess.PIPE, stderr=subprocess.DEVNULL, timeout=60)
    return done.returncode, done.stdout.decode()


def files_of(schedules):
    return {airline: contents(movements) for airline, movements in schedules.items()}


def airlines_write_at_once(schedules):
    """Every version has 330 movements, so any other count would be from a part or a mixture."""

    def upload(airline):
        for version in range(8):
            schedules[airline] = schedule(airline, 330, version)
            path = f"drop/{airline}.txt"
            if version % 2:
                write(path, contents(schedules[airline]), pause=0.01)
            else:
                write(path + ".part", contents(schedules[airline]), pause=0.01)
                os.rename(path + ".part", path)

    writers = [threading.Thread(target=upload, args=[airline]) for airline in AIRLINES]
    for writer in writers:
        writer.start()
    for writer in writers:
        writer.join()
    wait_for_report(schedules)
    assert len(reports()[-1]) > 100, "the day was meant to be over its limits"
    for report in reports()[1:]:
        shares = report[0].removeprefix("Movements counted: ").split(", ")
        assert shares == ["none"] or all(share.endswith(" 330") for share in shares), report[0]


def a_writer_stalls_and_dies(schedules):
    with open("drop/BA.txt", "w") as file:
        file.write("07:00 ARR BA1\n")
        file.flush()
        problem = "BA.txt is still being written, so its last complete version counts"
        wait_for_report(schedules, [problem])
    problem = "BA.txt doesn't end with END, so its last complete version counts"
    wait_for_report(schedules, [problem])


def a_file_is_linked_into_place(schedules):
    schedules["BA"] = schedule("BA", 100, "linked")
    write("drop/.upload", contents(schedules["BA"]))
    os.remove("drop/BA.txt")
    os.link("drop/.upload", "drop/BA.txt")
    os.remove("drop/.upload")
    wait_for_report(schedules)


def a_pipe_is_never_opened(schedules):
    os.mkfifo("drop/SK.txt")
    reason = "it's a pipe, a socket or a device that can't be used here"
    wait_for_report(schedules, [f"SK.txt can't be read ({reason}), so it isn't counted"])
    os.remove("drop/SK.txt")
    wait_for_report(schedules)


def a_huge_file_is_held_up(schedules):
    with open("drop/.upload", "wb") as file:
        file.truncate(1 << 40)  # It's sparse, so it takes no room.
    os.rename("drop/.upload", "drop/SK.txt")
    wait_for_report(schedules, ["SK.txt can't be read (it's too large), so it isn't counted"])
    os.remove("drop/SK.txt")
    wait_for_report(schedules)


def a_file_is_renamed_to_and_fro(schedules):
    """The folder is large enough for Linux to list it in many pieces."""
    for number in range(5000):
        write(f"drop/.clutter{number}", "")
    movements, problem = schedule("SK", 5, "misnamed"), "Misnamed file, not counted: sk.txt"
    write("drop/sk.txt", contents(movements))
    wait_for_report(schedules, [problem])
    start = len(reports())
    for turn in range(200):
        for names in [("drop/sk.txt", "drop/SK.txt"), ("drop/SK.txt", "drop/sk.txt")]:
            os.rename(*names)
            time.sleep(turn % 4 / 1000)
    os.rename("drop/sk.txt", "drop/SK.txt")
    schedules["SK"] = movements
    wait_for_report(schedules)
    for report in reports()[start:]:
        is_held_up = any(each.startswith("SK.txt ") for each in report)
        assert "SK 5" in report[0] or is_held_up or problem in report, report[:3]


def stop_and_overflow(watcher):
    """Overflows the kernel's queue of changes, so that the next ones are never reported."""
    with open("/proc/sys/fs/inotify/max_queued_events") as file:
        room = int(file.read())
    watcher.send_signal(signal.SIGSTOP)
    with open("drop/.a", "wb", 0) as first, open("drop/.b", "wb", 0) as second:
        for _ in range(room):
            first.write(b".")
            second.write(b".")


def changes_are_lost(watcher, schedules):
    stop_and_overflow(watcher)
    os.remove("drop/KL.txt")
    del schedules["KL"]
    for airline in ["LH", "IB"]:
        schedules[airline] = schedule(airline, 200, "unseen")
        write(f"drop/{airline}.txt", contents(schedules[airline]))
    write(b"drop/\xff\n.txt", "")
    watcher.send_signal(signal.SIGCONT)
    wait_for_report(schedules, ["Misnamed file, not counted: ??.txt"])


def one_watcher_sees_a_day_through():
    """Each step goes on from the schedules that the one before it left."""
    with watching() as watcher:
        schedules = {}
        wait_for_report(schedules)
        airlines_write_at_once(schedules)
        a_writer_stalls_and_dies(schedules)
        a_file_is_linked_into_place(schedules)
        a_pipe_is_never_opened(schedules)
        a_huge_file_is_held_up(schedules)
        a_file_is_renamed_to_and_fro(schedules)
        changes_are_lost(watcher, schedules)
        shutil.rmtree("drop")
        assert watcher.wait(30) == 2


def finished_uploads_raise_no_alarm():
    """Only a real disk reports a close before it takes effect."""
    with watching():
        for size in range(300):
            write("upload", contents(schedule("BA", size, "copied")))
            subprocess.run(["cp", "upload", "drop/BA.txt"], check=True)
            counted = f"Movements counted: BA {size}"
            wait_until(lambda: reports()[-1][0] == counted, f"version {size} never counted")
        alarms = [report for report in reports() if "still being written" in report[1]]
        assert not alarms, f"{len(alarms)} false alarms"


def a_file_is_removed_during_a_flood():
    with watching():
        write("drop/LH.txt", "END\n")
        wait_for_report({"LH": []})
        flood = ["timeout", "10", "dd", "if=/dev/zero", "bs=16"]
        writers = [subprocess.Popen([*flood, f"of=drop/{n}.part"]) for n in range(3)]
        try:
            time.sleep(1)
            os.remove("drop/LH.txt")
            wait_until(lambda: "LH" not in reports()[-1][0], "LH went on counting", seconds=2)
        finally:
            for writer in writers:
                writer.terminate()
                writer.wait()


def the_folder_goes_in_every_way():
    """Each way puts another folder in its place."""

    def land_a_file():
        write("drop/BA.txt", "END\n")
        wait_for_report({"BA": []})

    def is_removed_unused(_watcher):
        os.rmdir("drop")
        os.mkdir("drop")
        write("drop/BA.txt", "07:00 ARR BA1\n07:05 ARR BA2\nEND\n")

    def is_emptied_first(_watcher):
        land_a_file()
        os.remove("drop/BA.txt")
        wait_for_report({})
        os.rmdir("drop")
        os.mkdir("drop")

    def is_removed_whole(_watcher):
        land_a_file()
        shutil.rmtree("drop")
        os.mkdir("drop")

    def is_moved(_watcher):
        land_a_file()
        shutil.rmtree("moved", ignore_errors=True)
        os.rename("drop", "moved")
        os.mkdir("drop")

    def is_removed_unheard(watcher):
        """The next folder usually gets this one's inode number."""
        land_a_file()
        stop_and_overflow(watcher)
        shutil.rmtree("drop")
        os.mkdir("drop")
        watcher.send_signal(signal.SIGCONT)

    ways = [is_removed_unused, is_emptied_first, is_removed_whole, is_moved, is_removed_unheard]
    outside = [(None, path) for path in ["drop", os.path.abspath("drop")]]
    inside = [("drop", path) for path in [".", "./", "../drop"]]
    missed = []
    for cwd, path in outside + inside:
        for way in ways:
            with watching(path, cwd) as watcher:
                way(watcher)
                with contextlib.suppress(subprocess.TimeoutExpired):
                    watcher.wait(3)
                if watcher.returncode != 2:
                    missed.append(f"{path} {way.__name__}")
    assert not missed, f"it didn't exit with 2: {missed}"


def a_day_far_beyond_any_airport():
    schedules = {airline: schedule(airline, 3000, "large") for airline in AIRLINES}
    expected = "\n".join(expected_report(schedules)) + "\n\n"
    assert run_once(files_of(schedules), OPTIONS) == (1, expected)


def the_largest_files():
    def check(counted, **files):
        assert all(MIB - 20_000 < len(text.encode()) <= MIB for text in files.values())
        outcome = run_once(files, ["--hour", "9000/9000/9000", "--quarter", "9000/9000/9000"])
        assert outcome == (0, f"Movements counted: {counted}\nWindows over a limit: 0\n\n"), counted

    def flights(size, line_end="\n"):
        return contents(schedule("BA", size, "largest")).replace("\n", line_end)

    check("BA 58000", BA=flights(58_000).ljust(MIB))

    # One has a comment on every line, and the other is nearly all one comment.
    one_comment = "07:00 ARR LH1\nEND".ljust(MIB, "#")
    check("BA 29800, LH 1", BA=flights(29_800, " # 07:00 ARR BA1\r\n"), LH=one_comment)

    # One has a byte order mark on every line, and the other is nearly all blank lines with one.
    blank_lines = "\ufeff\n" * (MIB // 4 - 1) + "END\n"
    check("BA 50000, LH 0", BA=flights(50_000, "\n\ufeff"), LH=blank_lines)


def check_offers(schedules, reach):
    status, report = run_once(files_of(schedules), [*OPTIONS, "--offers", str(reach)])
    advice = report.rpartition("Windows over a limit")[2].split("\n")[1:-2]
    assert status == 1 and advice == expected_advice(schedules, reach)


def offers_on_a_busy_day():
    for reach in [0, 20, 1439]:
        check_offers({airline: schedule(airline, 300, "busy") for airline in AIRLINES}, reach)


def offers_for_the_largest_file():
    """Nearly every movement has to move, and has the whole day searched for it in vain."""
    movements = schedule("BA", 58_800, "largest")
    assert MIB - 2000 < len(contents(movements)) <= MIB
    check_offers({"BA": movements}, 1439)
    check_offers({"BA": [(0, *each[1:]) for each in movements]}, 1439)


def main():
    one_watcher_sees_a_day_through()
    finished_uploads_raise_no_alarm()
    a_file_is_removed_during_a_flood()
    the_folder_goes_in_every_way()
    a_day_far_beyond_any_airport()
    the_largest_files()
    offers_on_a_busy_day()
    offers_for_the_largest_file()


main()
