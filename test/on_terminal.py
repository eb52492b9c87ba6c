# A helper for scripts: runs the built program on a real terminal.
import fcntl, os, pty, select, struct, subprocess, tempfile, termios, time
from signal import SIGHUP, SIGINT, SIGQUIT, SIGTERM

program = os.environ["PROGRAM"]
stop_signals = [SIGHUP, SIGINT, SIGQUIT, SIGTERM]
wren = '{"rulebook":"Lantern Coast","name":"Wren","levels":[["Wrecker"]]}'
kit = '{"rulebook":"Lantern Coast","name":"Kit","levels":[[]]}'


# Calls `is_done` until it's true, and fails if that takes too long.
def wait_until(is_done, describe_failure):
    deadline = time.monotonic() + 20
    while not is_done():
        assert time.monotonic() < deadline, describe_failure()


class Run:
    # With `has_file`, it's given wren.json, which holds Wren at level 1 unless `is_new`. If there's
    # no hero to open, a Wrecker called `name` is built. It runs in a new folder, or in `folder`.
    def __init__(self, has_file, is_new=False, name="Wren", folder=None, wrapper=(), stderr=None):
        self.folder = folder or tempfile.mkdtemp(dir=".")
        self.file = os.path.join(self.folder, "wren.json")
        if has_file and not is_new:
            self.write_file(wren)
            self.first_keys = b""
        else:
            self.first_keys = f" n{name}\r".encode()
        self.shown = b""
        self.terminal, self.inner = pty.openpty()
        fcntl.ioctl(self.inner, termios.TIOCSWINSZ, struct.pack("HHHH", 24, 80, 0, 0))
        self.child = subprocess.Popen(
            [*wrapper, program, *(["wren.json"] if has_file else [])], cwd=self.folder,
            stdin=self.inner, stdout=self.inner, stderr=stderr or self.inner,
            start_new_session=True, preexec_fn=lambda: fcntl.ioctl(0, termios.TIOCSCTTY, 0))

    def __enter__(self):
        self.wait_for(b"Where do you come from?")
        self.type(self.first_keys)
        return self

    def __exit__(self, *_):
        self.child.kill()
        self.child.wait()
        self.close_terminal()
        os.close(self.inner)

    def write_file(self, text):
        with open(self.file, "w") as file:
            file.write(text)

    def type(self, keys):
        os.write(self.terminal, keys)

    def close_terminal(self):
        if self.terminal is not None:
            os.close(self.terminal)
            self.terminal = None

    # The way is "close", to close the terminal, or bytes to type, or a signal to send.
    def leave(self, way):
        if way == "close":
            self.close_terminal()
        elif isinstance(way, bytes):
            self.type(way)
        else:
            self.child.send_signal(way)

    def wait_for(self, text):
        def has_shown():
            if text not in self.shown and select.select([self.terminal], [], [], 0.1)[0]:
                self.shown += os.read(self.terminal, 65536)
            return text in self.shown

        wait_until(has_shown, lambda: f"it didn't show {text}, but {self.shown[-300:]}")

    def wait_for_save(self, title):
        def has_saved():
            assert self.child.poll() is None, "it ended by itself"
            return self.title() == title

        wait_until(has_saved, lambda: f"it didn't save {title}, but {self.title()}")

    # The title of the sheet of the hero in the file, or why there's none.
    def title(self, file="wren.json"):
        command = [program, file, "--print"]
        printed = subprocess.run(command, cwd=self.folder, capture_output=True, text=True)
        return printed.stdout.splitlines()[1] if printed.returncode == 0 else printed.stderr
