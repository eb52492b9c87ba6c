# A helper for scripts: runs the built program on a real terminal, in a new folder of its own.
import fcntl, os, pty, select, struct, subprocess, tempfile, termios, time

program = os.environ["PROGRAM"]
wren = '{"rulebook":"Lantern Coast","name":"Wren","levels":[["Wrecker"]]}'
kit = '{"rulebook":"Lantern Coast","name":"Kit","levels":[[]]}'


class Run:
    # With `has_file`, it's given wren.json, which holds Wren at level 1. Otherwise she's built.
    def __init__(self, has_file, wrapper=(), stderr=None):
        self.folder = tempfile.mkdtemp(dir=".")
        self.file = os.path.join(self.folder, "wren.json")
        if has_file:
            self.write_file(wren)
        self.shown = b""
        self.terminal, self.inner = pty.openpty()
        fcntl.ioctl(self.inner, termios.TIOCSWINSZ, struct.pack("HHHH", 24, 80, 0, 0))
        self.child = subprocess.Popen(
            [*wrapper, program, *(["wren.json"] if has_file else [])], cwd=self.folder,
            stdin=self.inner, stdout=self.inner, stderr=stderr or self.inner,
            start_new_session=True, preexec_fn=lambda: fcntl.ioctl(0, termios.TIOCSCTTY, 0))

    def __enter__(self):
        self.wait_for(b"Where do you come from?")
        if not os.path.exists(self.file):
            self.type(b" nWren\r")
        return self

    def __exit__(self, *_):
        self.child.kill()
        self.child.wait()
        self.close_terminal()
        os.close(self.inner)

    def write_file(self, text):
        with open(self.file, "w") as file:
            file.write(text)

    def type(self, keys):
        os.write(self.terminal, keys)

    def close_terminal(self):
        if self.terminal is not None:
            os.close(self.terminal)
            self.terminal = None

    # A key is typed, and a signal is sent.
    def leave(self, way):
        if way == "close":
            self.close_terminal()
        elif isinstance(way, bytes):
            self.type(way)
        else:
            self.child.send_signal(way)

    def wait_for(self, text):
        deadline = time.monotonic() + 20
        while text not in self.shown:
            assert time.monotonic() < deadline, f"it didn't show {text}, but {self.shown[-300:]}"
            if select.select([self.terminal], [], [], 0.1)[0]:
                self.shown += os.read(self.terminal, 65536)

    def title(self):
        command = [program, "wren.json", "--print"]
        printed = subprocess.run(command, cwd=self.folder, capture_output=True, text=True)
        return printed.stdout.splitlines()[1] if printed.returncode == 0 else printed.stderr
