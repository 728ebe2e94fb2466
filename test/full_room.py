#!/usr/bin/env python3
"""Runs the largest quiz that the limits allow through the built server, over real sockets."""
import os
import socket
import subprocess

PORT = int(os.environ["PORT"])
TOKEN = "a-token-for-this-script"
TEAMS = 200


class Client:
    def __init__(self, sign_in):
        self.socket = socket.create_connection(("127.0.0.1", PORT), timeout=60)
        self.socket.setsockopt(socket.IPPROTO_TCP, socket.TCP_NODELAY, 1)
        self.lines = self.socket.makefile(encoding="utf-8")
        self.run(sign_in)

    def read_until(self, prefix):
        """Returns the lines up to and including the first that begins with the prefix."""
        lines = []
        while not lines or not lines[-1].startswith(prefix):
            line = self.lines.readline()
            assert line, f"the connection closed before {prefix}"
            lines.append(line.rstrip("\n"))
        return lines

    def run(self, command, expected="OK"):
        self.socket.sendall(f"{command}\n".encode())
        reply = self.read_until(("OK", "ERR"))[-1]
        assert reply.startswith(expected), f"{command[:40]} got {reply}"


def team_name(team):
    return f"Team {team:03}".ljust(100, "!")


def play():
    host = Client(f"HOST {TOKEN}")
    for team in range(TEAMS):
        host.run(f"TEAM {team_name(team)}")
    host.run("TEAM One too many", "ERR too_many_teams")


server = subprocess.Popen(
    [os.environ["PROGRAM"], "--listen", f"127.0.0.1:{PORT}"],
    env={**os.environ, "HOST_TOKEN": TOKEN},
    stdout=subprocess.PIPE,
)
try:
    assert server.stdout.readline().startswith(b"listening on"), "the server didn't start"
    play()
    server.terminate()
    assert server.wait(10) == 0, "the server didn't stop cleanly"
finally:
    server.kill()
