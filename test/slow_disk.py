#!/usr/bin/env python3
# Ends a run twice over on a real terminal, while strace makes each sync take half a second.
import os, shutil, signal, sys, time

from on_terminal import Run

if not shutil.which("strace"):
    with open(os.environ["SKIP_FILE"], "w") as file:
        file.write("it needs strace")
    sys.exit()

slow_disk = ["strace", "-DDD", "-f", "-o", "/dev/null", "-e", "trace=fsync,fdatasync",
             "-e", "inject=fsync,fdatasync:delay_enter=500ms"]
for ways in [(b"\x03", b"\x03"), (b"q", b"\x03"), (b"q", signal.SIGTERM), (b"q", "close")]:
    with Run(has_file=True, wrapper=slow_disk) as run:
        run.type(b"l")
        run.wait_for(b"L2")
        time.sleep(0.1)
        run.leave(ways[0])
        time.sleep(0.2)
        run.leave(ways[1])
        run.child.wait(30)
        assert run.title() == "Wren, level 2 Wrecker", (ways, run.title())
        assert os.listdir(run.folder) == ["wren.json"], ways
