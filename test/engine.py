"""The pieces of a pretend engine, for the tests' workloads."""
import atexit
import ctypes
import json
import mmap
import os
import socket
import tempfile
import threading
import time
import traceback

MIB = 1 << 20


def say(line):
    """Announces by send(), which the kernel doesn't count as a write call."""
    channel = socket.socket(fileno=3)
    channel.sendall(line.encode() + b"\n")
    assert channel.recv(16) == b"ok\n"
    channel.detach()


def ready():
    """Tells the test to go on, by a link that gives this process's id."""
    os.symlink(str(os.getpid()), "ready")


def append(path, size):
    with open(path, "ab", buffering=0) as file:
        file.write(b"x" * size)


def worker(name, work, stays=True):
    """Starts a named thread, and returns an event that's set when its work is done."""
    done = threading.Event()

    def run():
        ctypes.CDLL(None).prctl(15, name.encode())  # PR_SET_NAME
        work()
        done.set()
        if stays:
            time.sleep(3600)

    done.thread = threading.Thread(target=run, daemon=True)
    done.thread.start()
    return done


def write_new(size):
    """Writes to a new file, in one call."""
    file, _ = tempfile.mkstemp(dir=".")
    os.write(file, b"x" * size)
    os.close(file)


def update_in_place(count):
    """Writes 100 bytes at each of this many places in the file `f`, and syncs after each."""
    file = os.open("f", os.O_RDWR)
    for at in range(count):
        os.pwrite(file, b"y" * 100, at * 60_000_000 // count)
        os.fdatasync(file)


def spend(call_count, call_bytes, pages):
    """Makes write calls that store nothing, and stores pages of the file `f` with no write call."""
    null, file = os.open("/dev/null", os.O_WRONLY), os.open("f", os.O_RDWR)
    for _ in range(call_count):
        os.write(null, b"x" * call_bytes)
    with mmap.mmap(file, 0) as mapped:
        for page in range(pages):
            mapped[4096 * page] = 1
    os.fsync(file)


def batch(name, *steps):
    say(f"begin {name}")
    write_new(4096)
    for step in steps:
        step()
    say("end 4096")


def fork(work):
    pid = os.fork()
    if pid == 0:
        try:
            work()
        except BaseException:
            traceback.print_exc()
        os._exit(0)
    return pid


class Child:
    """A process that runs the statements that it's sent. Sending them moves no write counter."""

    def __init__(self, name=None, parent=None):
        """With a parent, it's started by that Child, which knows it as `child`."""
        with socket.socket(socket.AF_UNIX, socket.SOCK_SEQPACKET) as listener:
            listener.bind("")
            listener.listen()
            arguments = (name, listener.getsockname())
            if parent:
                parent.run(f"child = fork(lambda: serve{arguments})")
            else:
                fork(lambda: serve(*arguments))
            self.channel, _ = listener.accept()
        self.pid = int(self.channel.recv(16))

    def send(self, statement):
        self.channel.send(statement.encode())

    def run(self, statement):
        self.send(statement)
        assert self.channel.recv(16) == b"done"

    def write(self, size):
        self.run(f"write_new({size})")

    def exit(self, after="pass"):
        """Returns once it has exited, and leaves it to be waited for."""
        self.send(f"{after}; os._exit(0)")
        while is_running(self.pid):
            time.sleep(0.001)

    def wait(self):
        os.waitpid(self.pid, 0)

    def finish(self, after="pass"):
        self.send(f"{after}; os._exit(0)")
        self.wait()


def serve(name, address):
    """Exits soon after the process that sends the statements does."""
    if name:
        ctypes.CDLL(None).prctl(15, name.encode())  # PR_SET_NAME
    channel = socket.socket(socket.AF_UNIX, socket.SOCK_SEQPACKET)
    channel.connect(address)
    channel.send(str(os.getpid()).encode())
    statement = channel.recv(4096)
    while statement:
        exec(statement, globals())
        try:
            channel.send(b"done")
            statement = channel.recv(4096)
        except ConnectionError:
            # The sender exited without reading the reply. A traceback would count as the engine's writes.
            break
    time.sleep(1)


def tell(statement):
    with socket.socket(socket.AF_UNIX) as server:
        server.connect("requests")
        server.send(statement.encode())
        server.recv(1)


def is_running(pid):
    try:
        with open(f"/proc/{pid}/stat") as stat:
            return stat.read().rpartition(")")[2].split()[0] not in "ZX"
    except (FileNotFoundError, ProcessLookupError):
        return False


def retitle(title):
    """Overwrites this process's arguments, as Postgres does."""
    with open("/proc/self/stat") as stat:
        start, end = map(int, stat.read().rpartition(")")[2].split()[45:47])
    assert len(title) < end - start
    ctypes.memmove(start, title.encode().ljust(end - start, b"\0"), end - start)


def compute(seconds):
    deadline = time.monotonic() + seconds
    while time.monotonic() < deadline:
        pass


def counters(path="/proc/self/io"):
    with open(path) as file:
        fields = dict(line.split(": ") for line in file)
    return {
        "write_calls": int(fields["wchar"]),
        "to_storage": int(fields["write_bytes"]),
        "canceled": int(fields["cancelled_write_bytes"]),
    }


def hide(is_hidden=True):
    """Keeps this process's counters from anyone without capabilities, as an exit does from a user."""
    assert ctypes.CDLL(None).prctl(4, int(not is_hidden), 0, 0, 0) == 0  # PR_SET_DUMPABLE


def hide_if_asked():
    if "HIDE_AT_EXIT" in os.environ:
        hide()


def mailbox_address():
    """It has no file, since sending to one sets its access time, which can dirty a page."""
    return f"\0mailbox-{os.stat('.').st_ino}"


def exit_telling(value):
    """Exits at once, leaving a small value for the test in a way that moves no counter."""
    with socket.socket(socket.AF_UNIX, socket.SOCK_DGRAM) as mailbox:
        mailbox.sendto(json.dumps(value).encode(), mailbox_address())
    hide_if_asked()
    os._exit(0)


atexit.register(hide_if_asked)
