"""The pieces of a pretend engine, for the tests' workloads."""
import atexit
import ctypes
import json
import os
import socket
import threading
import time

MIB = 1 << 20


def say(line):
    """Announces by send(), which the kernel doesn't count as a write call."""
    channel = socket.socket(fileno=3)
    channel.sendall(line.encode() + b"\n")
    assert channel.recv(16) == b"ok\n"
    channel.detach()


def append(path, size):
    with open(path, "ab", buffering=0) as file:
        file.write(b"x" * size)


def worker(name, work, stays=True):
    """Starts a named thread, and returns an event that's set when its work is done."""
    done = threading.Event()

    def run():
        ctypes.CDLL(None).prctl(15, name.encode())  # PR_SET_NAME
        work()
        done.set()
        if stays:
            time.sleep(3600)

    done.thread = threading.Thread(target=run, daemon=True)
    done.thread.start()
    return done


def counters(path="/proc/self/io"):
    with open(path) as file:
        fields = dict(line.split(": ") for line in file)
    return {
        "write_calls": int(fields["wchar"]),
        "to_storage": int(fields["write_bytes"]),
        "canceled": int(fields["cancelled_write_bytes"]),
    }


def hide(is_hidden=True):
    """Keeps this process's counters from anyone without capabilities, as an exit does from a user."""
    assert ctypes.CDLL(None).prctl(4, int(not is_hidden), 0, 0, 0) == 0  # PR_SET_DUMPABLE


def hide_if_asked():
    if "HIDE_AT_EXIT" in os.environ:
        hide()


def exit_telling(value):
    """Exits at once, leaving a small value for the test in a way that moves no counter."""
    with socket.socket(socket.AF_UNIX, socket.SOCK_DGRAM) as mailbox:
        mailbox.sendto(json.dumps(value).encode(), "mailbox")
    hide_if_asked()
    os._exit(0)


atexit.register(hide_if_asked)
