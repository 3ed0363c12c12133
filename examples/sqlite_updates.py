"""A workload: what does changing 100 bytes of a SQLite row cost?

The main thread commits to the write-ahead log, and a thread named "checkpoint" copies the log into
the database. Usage: sqlite_updates.py FOLDER
"""
import ctypes
import os
import queue
import random
import socket
import sqlite3
import sys
import threading

ROWS = 20_000
VALUE_BYTES = 100

channel = socket.socket(fileno=3)
path = os.path.join(sys.argv[1], "example.db")
checkpoints = queue.Queue()


def announce(line):
    channel.sendall(line.encode() + b"\n")
    channel.recv(16)


def checkpointer():
    ctypes.CDLL(None).prctl(15, b"checkpoint")  # PR_SET_NAME
    connection = sqlite3.connect(path)
    while True:
        checkpoints.get()
        connection.execute("pragma wal_checkpoint(truncate)")


def batch(name, keys, per_commit):
    announce(f"begin {name}")
    for at in range(0, len(keys), per_commit):
        rows = [(key, os.urandom(VALUE_BYTES)) for key in keys[at:at + per_commit]]
        with db:
            db.executemany("replace into items values (?, ?)", rows)
    announce(f"end {len(keys) * VALUE_BYTES}")


def checkpoint():
    checkpoints.put(None)
    announce("settle")


db = sqlite3.connect(path)
db.executescript("""
    pragma journal_mode = wal;
    pragma wal_autocheckpoint = 0;
    drop table if exists items;
    create table items (key integer primary key, value blob);
    pragma wal_checkpoint(truncate);
""")
threading.Thread(target=checkpointer, daemon=True).start()
random.seed(1)

batch("bulk load", range(ROWS), per_commit=ROWS)
checkpoint()

# These two are checkpointed together, so that cleanup is shared.
batch("single updates", random.sample(range(ROWS), 200), per_commit=1)
batch("adjacent updates", range(200), per_commit=200)
checkpoint()
