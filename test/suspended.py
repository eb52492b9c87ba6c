#!/usr/bin/env python3
# Suspends a run under a shell with job control, which a simulated machine doesn't have.
from on_terminal import Run

shell = ["bash", "-mc", '"$0"; fg; kill %1; read']
with Run(has_file=False, wrapper=shell) as run:
    for key, level in [(b"l", b"L2"), (b"l", b"L3")]:
        run.type(key)
        run.wait_for(level)
        run.shown = b""
        run.type(b"\x1a")

        # The shell gets its terminal back with the mouse and bracketed paste turned off.
        run.wait_for(b"\x1b[?1049l")
        for mode in [b"1000", b"1002", b"1006", b"2004"]:
            assert b"\x1b[?%sl" % mode in run.shown
        run.wait_for(b"L2" if level == b"L2" else b"Saved as wren.json.")

    assert run.title() == "Wren, level 3 Wrecker"
