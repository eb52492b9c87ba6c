#!/usr/bin/env python3
# Ends runs that were given no file on a real terminal, with standard error kept apart from it.
import fcntl, os, pty, select, signal, struct, subprocess, termios

program = os.environ["PROGRAM"]


def run(way_out):
    terminal, inner = pty.openpty()
    fcntl.ioctl(inner, termios.TIOCSWINSZ, struct.pack("HHHH", 24, 80, 0, 0))
    child = subprocess.Popen(
        [program], stdin=inner, stdout=inner, stderr=subprocess.PIPE, start_new_session=True,
        preexec_fn=lambda: fcntl.ioctl(0, termios.TIOCSCTTY, 0))
    os.close(inner)

    def wait_for(text):
        shown = b""
        while text not in shown:
            assert select.select([terminal], [], [], 10)[0], f"it didn't show {text}"
            shown += os.read(terminal, 65536)

    try:
        wait_for(b"Where do you come from?")
        os.write(terminal, " n../Élodie\rl".encode())
        wait_for(b"L2")
        if way_out == "close":
            os.close(terminal)
        else:
            os.write(terminal, way_out)
            wait_for(b"CHOICES BY LEVEL" if way_out == b"q" else b"\x1b[?1049l")
        said = child.communicate(timeout=10)[1].decode()
        return child.returncode, said
    finally:
        child.kill()


# A link that's in the way isn't followed, wherever it leads.
os.mkdir("heroes")
os.chdir("heroes")
os.symlink("../outside.json", "élodie-2.json")
for way_out, code, file in [
    (b"q", 0, "élodie.json"),
    (b"\x03", 130, "élodie-3.json"),
    ("close", -signal.SIGHUP, "élodie-4.json"),
]:
    assert run(way_out) == (code, f"Saved as {file}. Give that file to carry on.\n")
    sheet = subprocess.run([program, file, "--print"], check=True, capture_output=True).stdout
    assert "../Élodie, level 2 Wrecker" in sheet.decode()

assert len(os.listdir()) == 4 and not os.path.exists("../outside.json")

# Nor is one that's given, and its real path works.
os.rename("élodie.json", "../outside.json")
for file, code in [("élodie-2.json", 1), ("../outside.json", 0)]:
    assert subprocess.run([program, file, "--print"], capture_output=True).returncode == code
