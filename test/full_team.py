#!/usr/bin/env python3
"""Fills a team over real sockets, which can be reset or stuck, and has its places freed or taken."""
import contextlib
import itertools
import select
import socket
import struct
import time

from harness import TOKEN, Client, running_server

NEW_NAMES = (f"Owl-{number}" for number in itertools.count())

# With little room in a socket, the server soon has to wait for a phone that isn't reading.
LITTLE_ROOM = [
    (socket.SOL_SOCKET, socket.SO_RCVBUF, 4096),
    (socket.IPPROTO_TCP, socket.TCP_MAXSEG, 536),
]


class Phone(Client):
    """A client that can be stuck or reset."""

    def __init__(self):
        super().__init__(LITTLE_ROOM)

    def is_connected(self):
        """This doesn't read, which would free a server that's stuck sending."""
        poll = select.poll()
        poll.register(self.socket, select.POLLRDHUP)
        return not poll.poll(0)

    def send_until_stuck(self):
        self.socket.setsockopt(socket.SOL_SOCKET, socket.SO_SNDBUF, 4096)
        self.socket.settimeout(0.2)
        with contextlib.suppress(TimeoutError):
            while True:
                self.send("HELLO\n" * 1000)

    def keep_sending(self, seconds):
        """Returns True if the server still takes what's sent after that long."""
        deadline = time.monotonic() + seconds
        try:
            while time.monotonic() < deadline:
                self.send("DRAFT 1 Too late")
                time.sleep(0.05)
        except ConnectionError:
            return False
        return True

    def reset(self):
        self.socket.setsockopt(socket.SOL_SOCKET, socket.SO_LINGER, struct.pack("ii", 1, 0))
        self.close()


def join_at_once(code, count):
    """Each phone has a name of its own. Returns those that got in."""
    phones = [Phone() for _ in range(count)]
    for phone in phones:
        phone.name = next(NEW_NAMES)
        phone.send(f"JOIN {code} {phone.name}")
    admitted = []
    for phone in phones:
        reply = phone.read()
        if reply == "OK Owls":
            admitted.append(phone)
        else:
            assert reply.startswith("ERR team_full ") and phone.lines.read() == "", reply
            phone.close()
    return admitted


def join_as_ann(code):
    phone = Phone()
    phone.send(f"JOIN {code} Ann")
    assert phone.read() == "OK Foxes"
    return phone


def replace_stuck_phones(code):
    """A phone that loses its place is closed, even if it goes on sending, or isn't reading."""
    phones = [join_as_ann(code) for _ in range(21)]
    assert phones[0].read("BYE ") == "BYE replaced"
    assert not phones[0].keep_sending(5)

    for _ in range(30):
        phones.append(join_as_ann(code))
        phones[-1].send_until_stuck()
    time.sleep(5)
    assert [phone.is_connected() for phone in phones] == [False] * 31 + [True] * 20

    # A draft would come between the first two counts.
    latest = join_as_ann(code)
    latest.read("TIME ")
    assert latest.read().startswith("TIME ")


def fill_teams():
    host = Client(LITTLE_ROOM)
    host.send(f"HOST {TOKEN}\nTEAM Owls\nASK word 600 1 Capital of Peru? | Lima")
    code = host.read("TEAM ").split()[1]
    host.read("QUESTION ")
    phones = join_at_once(code, 40)
    assert len(phones) == 20

    # Only the writer reads, so the server is left in the middle of sending to the others.
    writer, polite, broken, wordy = phones[:4]
    for draft in [f"{index:0200}" for index in range(5000)] + ["Lima"]:
        writer.send(f"DRAFT 1 {draft}")
        writer.read(f"DRAFT 1 {writer.name} | {draft}")

    last_draft = f"DRAFT 1 {writer.name} | Lima"
    broken.reset()
    polite.read(last_draft)
    polite.close()
    wordy.send("x" * 5000)
    assert wordy.read("BYE ") == "BYE line_too_long"

    # Nothing tells a client when the server has noticed a reset.
    newcomers, deadline = [], time.monotonic() + 10
    while len(newcomers) < 3 and time.monotonic() < deadline:
        newcomers += join_at_once(code, 1)
        time.sleep(0.05)
    assert [phone.read("DRAFT ") for phone in newcomers] == [last_draft] * 3
    assert join_at_once(code, 1) == []
    host.send("TEAM Foxes")
    replace_stuck_phones(host.read("TEAM ").split()[1])

    # None of that has closed an Owl. Those that are stuck may have been dropped, after a minute.
    for phone in newcomers + [writer]:
        assert phone.is_connected()


with running_server():
    fill_teams()
