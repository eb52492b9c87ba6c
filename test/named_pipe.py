#!/usr/bin/env python3
# Quits after a named pipe has taken the place of the hero's file. Reading it would wait forever.
import os, stat, time
from on_terminal import Run

with Run(has_file=True, is_new=True) as run:
    run.wait_for_save("Wren, level 1 Wrecker")
    time.sleep(1)
    os.remove(run.file)
    os.mkfifo(run.file)
    run.type(b"q")
    run.wait_for(b"\nhero: can't save the hero")
    assert b"CHOICES BY LEVEL" in run.shown.partition(b"hero: can't save the hero")[0]
    assert run.child.wait(20) == 1 and stat.S_ISFIFO(os.stat(run.file).st_mode)
