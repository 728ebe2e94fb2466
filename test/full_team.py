#!/usr/bin/env python3
"""Fills a team over real sockets, where a connection can be reset, and has its places freed."""
import os
import socket
import struct
import subprocess
import time

PORT = int(os.environ["PORT"])
TOKEN = "a-token-for-this-script"


class Client:
    def __init__(self):
        self.socket = socket.socket()
        self.socket.settimeout(60)

        # With little room here, the server soon has to wait for a phone that isn't reading.
        self.socket.setsockopt(socket.SOL_SOCKET, socket.SO_RCVBUF, 4096)
        self.socket.setsockopt(socket.IPPROTO_TCP, socket.TCP_MAXSEG, 536)
        self.socket.connect(("127.0.0.1", PORT))
        self.lines = self.socket.makefile(encoding="utf-8")

    def send(self, line):
        self.socket.sendall(f"{line}\n".encode())

    def read(self, prefix=""):
        """Returns the next line that begins with the prefix."""
        for line in self.lines:
            if line.startswith(prefix):
                return line.rstrip("\n")
        raise AssertionError(f"the connection closed before {prefix}")

    def close(self):
        self.lines.close()
        self.socket.close()

    def reset(self):
        self.socket.setsockopt(socket.SOL_SOCKET, socket.SO_LINGER, struct.pack("ii", 1, 0))
        self.close()


def join_at_once(code, count):
    """Returns the phones that got in."""
    phones = [Client() for _ in range(count)]
    for phone in phones:
        phone.send(f"JOIN {code} Ann")
    admitted = []
    for phone in phones:
        reply = phone.read()
        if reply == "OK Owls":
            admitted.append(phone)
        else:
            assert reply.startswith("ERR team_full ") and phone.lines.read() == "", reply
            phone.close()
    return admitted


def play():
    host = Client()
    host.send(f"HOST {TOKEN}\nTEAM Owls\nASK word 600 1 Capital of Peru? | Lima")
    code = host.read("TEAM ").split()[1]
    host.read("QUESTION ")
    phones = join_at_once(code, 40)
    assert len(phones) == 20

    # Only the writer reads, so the server is left in the middle of sending to the others.
    writer, polite, broken, wordy = phones[:4]
    for draft in [f"{index:0200}" for index in range(5000)] + ["Lima"]:
        writer.send(f"DRAFT 1 {draft}")
        writer.read(f"DRAFT 1 Ann | {draft}")

    broken.reset()
    polite.read("DRAFT 1 Ann | Lima")
    polite.close()
    wordy.send("x" * 5000)
    assert wordy.read("BYE ") == "BYE line_too_long"

    # Nothing tells a client when the server has noticed a reset.
    newcomers, deadline = [], time.monotonic() + 10
    while len(newcomers) < 3 and time.monotonic() < deadline:
        newcomers += join_at_once(code, 1)
        time.sleep(0.05)
    assert [phone.read("DRAFT ") for phone in newcomers] == ["DRAFT 1 Ann | Lima"] * 3
    assert join_at_once(code, 1) == []


server = subprocess.Popen(
    [os.environ["PROGRAM"], "--listen", f"127.0.0.1:{PORT}", "--data", "night"],
    env={**os.environ, "HOST_TOKEN": TOKEN},
    stdout=subprocess.PIPE,
)
try:
    assert server.stdout.readline().startswith(b"listening on"), "the server didn't start"
    play()
finally:
    server.kill()
