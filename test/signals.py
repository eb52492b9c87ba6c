#!/usr/bin/env python3
# Follows each way out with a flood of signals, to find a moment at which one isn't held off. A
# simulated run takes no time between its waits, so only a real one has such moments.
import itertools
from on_terminal import Run, kit, stop_signals, wait_until


def has_ended_after(run, signal):
    run.leave(signal)
    return run.child.poll() is not None


for first, further in itertools.product([b"q", b"\x03", *stop_signals], stop_signals):
    for has_file, is_replaced in [(False, False), (True, False), (True, True)]:
        with Run(has_file) as run:
            if is_replaced:
                run.write_file(kit)
            run.type(b"l")
            run.wait_for(b"L2")
            run.leave(first)
            wait_until(lambda: has_ended_after(run, further),
                       lambda: f"it didn't end after {first} and {further}")

            if is_replaced:
                run.wait_for(b"something else has changed the file")
                assert b"CHOICES BY LEVEL" in run.shown
            elif not has_file:
                run.wait_for(b"Saved as wren.json.")
            title = "Kit, level 1" if is_replaced else "Wren, level 2 Wrecker"
            assert run.title() == title, (first, further, has_file, run.title())
