"""A workload with a process for each role: what does a 100-byte update cost?

The first process hands each update to a logger, which appends it to the log. After the batch, a
checkpointer rewrites the table. Usage: forking.py FOLDER
"""
import os
import socket
import subprocess
import sys

folder, *role = sys.argv[1:]


def save(name, mode, contents):
    with open(os.path.join(folder, name), mode, buffering=0) as file:
        file.write(contents)
        os.fsync(file.fileno())


def serve(work):
    requests = socket.socket(fileno=0)
    while request := requests.recv(4096):
        work(request)
        requests.send(b"done")


def start(role):
    ours, theirs = socket.socketpair()
    subprocess.Popen([sys.executable, sys.argv[0], folder, role], stdin=theirs)
    return ours


def announce(line):
    channel.sendall(line.encode() + b"\n")
    channel.recv(16)


if role == ["logger"]:
    serve(lambda update: save("log", "ab", update))
elif role == ["checkpointer"]:
    serve(lambda _: save("table", "wb", b"x" * (1 << 20)))
else:
    channel = socket.socket(fileno=3)
    logger, checkpointer = start("logger"), start("checkpointer")
    announce("begin updates")
    for _ in range(100):
        logger.send(os.urandom(100))
        logger.recv(16)
    announce("end 10000")
    checkpointer.send(b"go")
    announce("settle")

    # Wait for them, or their last writes would be lost.
    for child in (logger, checkpointer):
        child.shutdown(socket.SHUT_WR)
        os.wait()
