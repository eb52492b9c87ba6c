#!/usr/bin/env python3
# Stops runs whose terminal no longer takes output, which a simulated terminal can't do. Each takes
# some seconds to give up on its terminal, so they go side by side.
import contextlib, itertools, os, subprocess, termios, time
from signal import SIGHUP, SIGTERM
from on_terminal import Run, kit, stop_signals


# Turns the page back and forth, while nothing reads what's drawn.
def stop_reading(turns):
    def freeze(run):
        for turn in range(turns):
            run.type(b"\x1b[C" if turn % 2 else b"\x1b[D")
            time.sleep(0.005)

    return freeze


def stop_output(run):
    termios.tcflow(run.inner, termios.TCOOFF)


# A terminal's buffer holds about a dozen pages, so 40 keys fill it well before the signal. Which key
# fills it depends on the machine, so each count from 4 to 15 is tried. That leaves some runs with
# room for only a part of their last output, such as what puts the screen back.
full = [stop_reading(40)]
nearly_full = [stop_reading(turns) for turns in range(4, 16)]

# How the terminal freezes, the key that's pressed next, the signal, and what became of any file.
keys = [b"", b"\x1b[D", b"q", b"\x03", b"\x1a"]
files = ["none", "removed", "replaced"]
cases = [*itertools.product(full, [b""], stop_signals, files),
         *itertools.product(nearly_full, [b""], [SIGTERM], files),
         *itertools.product([stop_output], keys, stop_signals, files)]

with contextlib.ExitStack() as stack:
    runs = []
    for freeze, key, signal, file in cases:
        # Some runs have a standard error that still works.
        stderr = subprocess.PIPE if (freeze, signal) == (stop_output, SIGHUP) else None
        run = stack.enter_context(Run(has_file=file != "none", stderr=stderr))
        run.type(b"ll")
        run.wait_for(b"L3")
        runs.append(run)

    for run, (freeze, key, signal, file) in zip(runs, cases):
        if file != "none":
            run.wait_for_save("Wren, level 3 Wrecker")
        freeze(run)
        if file == "removed":
            os.remove(run.file)
        if file == "replaced":
            run.write_file(kit)
        run.type(key)

    time.sleep(1)
    for run, (freeze, key, signal, file) in zip(runs, cases):
        run.leave(signal)

    for run, case in zip(runs, cases):
        freeze, key, signal, file = case
        assert run.child.wait(20) == -signal, case
        title = "Kit, level 1" if file == "replaced" else "Wren, level 3 Wrecker"
        assert run.title() == title, (case, run.title())
        if run.child.stderr:
            said = run.child.stderr.read()
            assert (b"Saved as wren.json." in said) == (file == "none"), (case, said)
            assert (b"something else has changed" in said) == (file == "replaced"), (case, said)
