#!/usr/bin/env python3
# Interrupts a long comparison and a long sweep. Each has to end by that signal and leave nothing
# behind.
import glob
import os
import signal
import subprocess
import time

os.mkdir("scratch")


def interrupt(command, script, work, growing_file, size):
    """Sends each signal once that file of the undo log's store has reached the size."""
    with open("script", "w") as file:
        file.write(script)

    for stop in [signal.SIGINT, signal.SIGTERM, signal.SIGHUP]:
        run = subprocess.Popen(
            [os.environ["PROGRAM"], command, "script"],
            env={**os.environ, "TMPDIR": os.path.abspath("scratch")},
            stdout=subprocess.PIPE,
            stderr=subprocess.PIPE,
            # A signal that this script was told to ignore would be ignored there too.
            preexec_fn=lambda: signal.signal(stop, signal.SIG_DFL),
        )

        try:
            while sum(map(os.path.getsize, glob.glob(f"scratch/*/undo_log/{growing_file}"))) < size:
                assert run.poll() is None, f"the {work} ended before it could be interrupted"
                time.sleep(0.01)

            run.send_signal(stop)
            output = run.communicate(timeout=20)
        finally:
            run.kill()

        assert run.returncode == -stop, (command, stop, run.returncode)
        assert output == (b"", f"survive: the {work} was interrupted\n".encode()), (stop, output)
        assert os.listdir("scratch") == [], (command, stop)


puts = "".join(f"put key{i} {i}\nflush page {i // 4}\n" for i in range(100_000))
interrupt("compare", f"begin\n{puts}commit\n", "comparison", "data", 1_000_000)

# This sweep would take hours.
commits = "".join(f"begin\nput counter {i}\ncommit\n" for i in range(20_000))
interrupt("sweep", commits, "sweep", "log", 5_000)
