"""Helpers for the scripts that run live days through the built program, $PROGRAM."""
import contextlib
import os
import signal
import subprocess
import tempfile
import threading
import time

COMMAND = [os.path.abspath(os.environ["PROGRAM"]), "summons.csv"]
PATIENCE = 30


def wait_until(is_true, seconds=PATIENCE):
    """Returns whether it came true in time."""
    deadline = time.monotonic() + seconds
    while not is_true():
        if time.monotonic() > deadline:
            return False
        time.sleep(0.005)
    return True


@contextlib.contextmanager
def courthouse(*pipes, jurors=1000):
    """Works in a new folder, which has these pipes and a summons list with badges from 0 up."""
    before = os.getcwd()
    with tempfile.TemporaryDirectory(dir=before) as folder:
        os.chdir(folder)
        write("summons.csv", "badge,name\n" + "".join(f"{n},Juror\n" for n in range(jurors)))
        for pipe in pipes:
            os.mkfifo(pipe)
        try:
            yield
        finally:
            os.chdir(before)


def write(name, text):
    """Opens a file or a pipe for just this text, as `printf` would."""
    with open(name, "wb") as writer:
        writer.write(text.encode())


def remake(pipe):
    os.remove(pipe)
    os.mkfifo(pipe)


def link(make, target, name):
    os.makedirs(os.path.dirname(name) or ".", exist_ok=True)
    make(target, name)
    return name


# Each of these gives a file in the working folder another path, and returns that.
OTHER_NAMES = {
    "as it is": lambda name: name,
    "absolute": os.path.abspath,
    "by way of ..": lambda name: f"../{os.path.basename(os.getcwd())}/./{name}",
    "link": lambda name: link(os.symlink, name, "alias"),
    "absolute link": lambda name: link(os.symlink, os.path.abspath(name), "far/alias"),
    "link to a link": lambda name: link(
        os.symlink, "../" + link(os.symlink, name, "step"), "far/alias"
    ),
    "linked folder": lambda name: link(os.symlink, ".", "here") + "/" + name,
    "hard link": lambda name: link(os.link, name, "far/alias"),
}


def start_saying(pipe, line):
    """Writes a line in the background as `echo` would, waiting first for the pipe to be read."""
    writer = threading.Thread(target=write, args=(pipe, line + "\n"), daemon=True)
    writer.start()
    return writer


def say(pipe, line, seconds=PATIENCE):
    writer = start_saying(pipe, line)
    writer.join(seconds)
    assert not writer.is_alive(), f"nobody is reading {pipe}"


@contextlib.contextmanager
def in_background(command):
    shell = subprocess.Popen(command, shell=True, stderr=subprocess.DEVNULL, start_new_session=True)
    try:
        yield
    finally:
        os.killpg(shell.pid, signal.SIGKILL)
        shell.wait()


def say_timed(pipe, line):
    """Returns the times just before and after the line was written."""
    before = time.time()
    say(pipe, line)
    return before, time.time()


def swipe(badges, seconds_apart=0):
    """Swipes these badges, with a pause after each. Returns what `check_times` takes."""
    entries = {}
    for badge in badges:
        entries[f"{badge} Juror checks in"] = say_timed("badges", str(badge))
        time.sleep(seconds_apart)
    return entries


def request(courtroom, size):
    """Asks for a panel. Returns what `check_times` takes."""
    entry = f"{courtroom} asks for {size} {'juror' if size == 1 else 'jurors'}"
    return {entry: say_timed(courtroom, f"request {size}")}


def check_times(entries, log):
    """Checks that the log has each entry once, timed within a second of when its line was said."""
    for entry, (before, after) in entries.items():
        [line] = [line for line in log if line.endswith(f" {entry}")]
        hours, minutes, seconds = line.split()[0].split(":")
        logged = f"{int(hours) % 24:02}:{minutes}:{seconds}"
        allowed = [
            time.strftime("%H:%M:%S", time.localtime(second))
            for second in range(int(before - 0.01), int(after + 1) + 1)
        ]
        assert logged in allowed, f"`{entry}` was timed at {logged}, and not in {allowed}"


def refusal(*arguments, stdin=subprocess.DEVNULL):
    """Returns the one line that a run prints if it's refused."""
    run = subprocess.run(
        [*COMMAND, *arguments], stdin=stdin, capture_output=True, text=True, timeout=PATIENCE
    )
    assert run.returncode == 2 and run.stdout == "", run
    [line] = run.stderr.splitlines()
    return line


class Run:
    """A run in the background, which is killed when its `with` ends. The options are Popen's."""

    def __init__(self, *arguments, stdin=subprocess.DEVNULL, **options):
        self.process = subprocess.Popen([*COMMAND, *arguments], stdin=stdin, **options)

    def __enter__(self):
        return self

    def __exit__(self, *_):
        self.process.kill()
        self.exit_code()

    def exit_code(self):
        """Waits for the run to end."""
        return self.process.wait(PATIENCE)

    def stop(self, how=signal.SIGTERM):
        self.process.send_signal(how)
        return self.exit_code()


class Day(Run):
    """A run, with the lines that it has printed so far."""

    def __init__(self, *arguments, **options):
        pipe = subprocess.PIPE
        super().__init__(*arguments, stdout=pipe, stderr=pipe, text=True, **options)
        self.log, self.errors = [], []
        self.readers = [
            threading.Thread(target=collect, args=(self.process.stdout, self.log)),
            threading.Thread(target=collect, args=(self.process.stderr, self.errors)),
        ]
        for reader in self.readers:
            reader.start()

    def line(self, index):
        """Waits for this line of the log."""
        assert wait_until(lambda: len(self.log) > index), (self.log[-5:], self.errors)
        return self.log[index]

    def count(self, text):
        return sum(text in line for line in self.log)

    def expect(self, text, seconds=PATIENCE):
        assert wait_until(lambda: self.count(text), seconds), (text, self.log, self.errors)

    def expect_errors(self, *errors):
        assert wait_until(lambda: self.errors == list(errors)), (errors, self.errors)

    def exit_code(self):
        code = super().exit_code()
        for reader in self.readers:
            reader.join()
        return code


def collect(stream, lines):
    for line in stream:
        lines.append(line.rstrip("\n"))
