"""What the scripts in this folder share: starting the built server, and talking to it."""
import contextlib
import os
import socket
import subprocess

PORT = int(os.environ["PORT"])
TOKEN = "a-token-for-these-scripts"
FOLDER = "night"


@contextlib.contextmanager
def running_server():
    """Starts the server, and kills it at the end of the block."""
    server = subprocess.Popen(
        [os.environ["PROGRAM"], "--listen", f"127.0.0.1:{PORT}", "--data", FOLDER],
        env={**os.environ, "HOST_TOKEN": TOKEN},
        stdout=subprocess.PIPE,
        umask=0,  # so that it's the server that makes its files private
    )
    try:
        assert server.stdout.readline().startswith(b"listening on"), "the server didn't start"
        yield server
    finally:
        server.kill()
        server.wait()


class Client:
    def __init__(self, socket_options):
        """Each option is the arguments of a setsockopt, which is made before connecting."""
        self.socket = socket.socket()
        self.socket.settimeout(60)
        for option in socket_options:
            self.socket.setsockopt(*option)
        self.socket.connect(("127.0.0.1", PORT))
        self.lines = self.socket.makefile(encoding="utf-8")

    def send(self, line):
        self.socket.sendall(f"{line}\n".encode())

    def read_until(self, prefix):
        """Returns the lines up to and including the first that begins with the prefix."""
        lines = []
        for line in self.lines:
            lines.append(line.rstrip("\n"))
            if line.startswith(prefix):
                return lines
        raise AssertionError(f"the connection closed before {prefix}")

    def read(self, prefix=""):
        """Returns the next line that begins with the prefix."""
        return self.read_until(prefix)[-1]

    def run(self, command, expected="OK"):
        self.send(command)
        reply = self.read(("OK", "ERR"))
        assert reply.startswith(expected), f"{command[:40]} got {reply}"

    def close(self):
        self.lines.close()
        self.socket.close()
