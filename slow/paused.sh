#!/bin/sh
# Suspends real runs of the built program for over a minute, so the gate doesn't run it. After
# `stet build`, run it as: PROGRAM=tmp/main slow/paused.sh
set -eu

exec python3 - "$PROGRAM" <<'END'
import os, signal, subprocess, sys, tempfile, time

def descendants(pid):
    found = subprocess.run(["pgrep", "-P", str(pid)], capture_output=True).stdout.split()
    return [each for child in map(int, found) for each in [child] + descendants(child)]

with tempfile.NamedTemporaryFile("w") as plan:
    plan.write("start: 2027-03-01\nload-in: 2027-03-05\n")
    plan.writelines(f"job: {job}\ntakes: 1d 2d 4d\n" for job in range(300))
    plan.flush()

    def start():
        pipe = subprocess.PIPE
        return subprocess.Popen([sys.argv[1], plan.name], stdout=pipe, stderr=pipe, process_group=0)

    def ending(run):
        return (*run.communicate(timeout=120), run.returncode)

    expected = ending(start())
    assert expected[2] == 0, expected

    # Six runs are stopped midway as by Ctrl-Z. In a seventh, only Python stops, so it never answers.
    paused, hung = [start() for _ in range(6)], start()
    time.sleep(2)
    assert all(run.poll() is None for run in paused + [hung]), "a run ended too soon to be stopped"
    for run in paused:
        os.killpg(run.pid, signal.SIGTSTP)
    for helper in descendants(hung.pid):
        os.kill(helper, signal.SIGSTOP)

    time.sleep(65)
    for run in paused:
        os.killpg(run.pid, signal.SIGCONT)

    endings, (out, err, code) = [ending(run) for run in paused], ending(hung)
    assert endings == [expected] * 6, [ended[1:] for ended in endings]
    assert (out, code) == (b"", 3) and b"Python gave no answer" in err, (out, err, code)
END
