#!/usr/bin/env python3
# Kills the built program with a real SIGKILL while it moves money between accounts, and checks that
# recovery keeps every acknowledged transfer and shows no part of another.
import os
import subprocess

PROGRAM = os.environ["PROGRAM"]
ACCOUNTS = 12
TRANSFERS = 3000


def transfers():
    """Yields each transaction's changes. Each one stores its own number under `last`."""
    balances = {f"account{index}": 100 for index in range(ACCOUNTS)}
    yield {**balances, "last": 1}
    for number in range(2, TRANSFERS):
        payer, payee = f"account{number % ACCOUNTS}", f"account{(number + 5) % ACCOUNTS}"
        balances[payer] -= number
        balances[payee] += number
        yield {payer: balances[payer], payee: balances[payee], "last": number}


states = [{}]
with open("script", "w") as script:
    for changes in transfers():
        puts = "".join(f"put {key} {value}\n" for key, value in changes.items())
        script.write(f"begin\n{puts}commit\n")
        states.append({**states[-1], **changes})

for steal in ["yes", "no"]:
    for force in ["yes", "no"]:
        for wait_for in [1, 7, 40, 150]:
            store = f"{steal}-{force}-{wait_for}"
            memory = "1" if steal == "yes" else "4"
            subprocess.run([PROGRAM, "create", store, "--steal", steal, "--force", force], check=True)
            run = subprocess.Popen([PROGRAM, "run", store, "script", "-m", memory], stdout=subprocess.PIPE)
            lines = [run.stdout.readline() for _ in range(wait_for)]
            run.kill()
            lines += run.stdout.readlines()
            run.wait()
            assert lines == [b"T%d committed\n" % (index + 1) for index in range(len(lines))], lines

            shown = subprocess.check_output([PROGRAM, "show", store], text=True)
            pairs = (line.split(" = ") for line in shown.splitlines())
            records = {key: int(value) for key, value in pairs}

            # The kill may have come between a commit and its acknowledgment.
            assert records in states[len(lines) : len(lines) + 2], (store, len(lines), records)
