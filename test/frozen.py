#!/usr/bin/env python3
# Stops runs whose terminal no longer takes output, which a simulated terminal can't do.
import time
from signal import SIGHUP, SIGTERM
from on_terminal import Run

for signal in [SIGTERM, SIGHUP]:
    with Run(has_file=False) as run:
        run.type(b"ll")
        run.wait_for(b"L3")
        for key in [b"\x1b[D", b"\x1b[C"] * 20:
            run.type(key)
            time.sleep(0.02)
        run.leave(signal)
        assert run.child.wait(20) == -signal
        assert run.title() == "Wren, level 3 Wrecker", (signal, run.title())
