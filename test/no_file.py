#!/usr/bin/env python3
# Ends runs that were given no file on a real terminal, with standard error kept apart from it.
import os, subprocess
from signal import SIGHUP
from on_terminal import Run, program

# A link that's in the way isn't followed, wherever it leads.
os.mkdir("heroes")
os.chdir("heroes")
os.symlink("../outside.json", "élodie-2.json")
for way_out, last_output, code, file in [
    (b"q", b"CHOICES BY LEVEL", 0, "élodie.json"),
    (b"\x03", b"\x1b[?1049l", 130, "élodie-3.json"),
    ("close", None, -SIGHUP, "élodie-4.json"),
]:
    with Run(has_file=False, name="../Élodie", folder=".", stderr=subprocess.PIPE) as run:
        run.type(b"l")
        run.wait_for(b"L2")
        run.leave(way_out)
        if last_output:
            run.wait_for(last_output)
        said = run.child.communicate(timeout=10)[1].decode()
        assert run.child.returncode == code, (way_out, run.child.returncode)
        assert said == f"Saved as {file}. Give that file to carry on.\n", said
        assert run.title(file) == "../Élodie, level 2 Wrecker"

assert len(os.listdir()) == 4 and not os.path.exists("../outside.json")

# Nor is one that's given, and its real path works.
os.rename("élodie.json", "../outside.json")
for file, code in [("élodie-2.json", 1), ("../outside.json", 0)]:
    assert subprocess.run([program, file, "--print"], capture_output=True).returncode == code
