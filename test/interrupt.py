#!/usr/bin/env python3
# Interrupts a long comparison, which has to end by that signal and leave nothing behind.
import glob
import os
import signal
import subprocess
import time

with open("script", "w") as script:
    script.write("begin\n")
    script.writelines(f"put key{i} {i}\nflush page {i // 4}\n" for i in range(100_000))
    script.write("commit\n")

os.mkdir("scratch")
for stop in [signal.SIGINT, signal.SIGTERM, signal.SIGHUP]:
    run = subprocess.Popen(
        [os.environ["PROGRAM"], "compare", "script"],
        env={**os.environ, "TMPDIR": os.path.abspath("scratch")},
        stdout=subprocess.PIPE,
        stderr=subprocess.PIPE,
        # A signal that this script was told to ignore would be ignored there too.
        preexec_fn=lambda: signal.signal(stop, signal.SIG_DFL),
    )

    while sum(map(os.path.getsize, glob.glob("scratch/*/undo_log/data"))) < 1_000_000:
        assert run.poll() is None, "it ended before it could be interrupted"
        time.sleep(0.01)

    run.send_signal(stop)
    output = run.communicate()
    assert run.returncode == -stop, (stop, run.returncode)
    assert output == (b"", b"survive: the comparison was interrupted\n"), (stop, output)
    assert os.listdir("scratch") == [], stop
