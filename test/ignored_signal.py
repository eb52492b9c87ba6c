#!/usr/bin/env python3
# Starts a run with SIGHUP ignored, and checks that the signal doesn't stop it.
import os, time
from signal import SIGHUP
from on_terminal import Run

with Run(has_file=False, wrapper=["bash", "-c", 'trap "" HUP; exec "$0"']) as run:
    run.wait_for(b"Wren,")
    run.child.send_signal(SIGHUP)
    time.sleep(1)
    assert run.child.poll() is None and os.listdir(run.folder) == []

    run.type(b"lq")
    run.wait_for(b"Saved as wren.json.")
    assert run.child.wait(20) == 0 and run.title() == "Wren, level 2 Wrecker"
