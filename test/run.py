#!/usr/bin/env python3
"""Drives the built server over real sockets. PROGRAM is its path, and PORT is a free port."""
import contextlib
import os
import socket
import subprocess

PROGRAM = os.environ["PROGRAM"]
PORT = int(os.environ["PORT"])


@contextlib.contextmanager
def server(*options):
    command = [PROGRAM, "--listen", f"127.0.0.1:{PORT}", *options]
    with subprocess.Popen(command, stdout=subprocess.PIPE) as process:
        try:
            assert process.stdout.readline().startswith(b"listening on")
            yield
            process.terminate()
            assert process.wait(10) == 0
        finally:
            process.kill()


class Client:
    def __init__(self):
        self.socket = socket.create_connection(("127.0.0.1", PORT), timeout=30)
        self.replies = self.socket.makefile()

    def ask(self, request):
        self.socket.sendall(f"{request}\n".encode())
        return self.replies.readline().rstrip()

    def rows(self, request):
        status, count = self.ask(request).split()
        assert status == "OK", count
        return [fields(self.replies.readline()) for _ in range(int(count))]


def fields(line):
    return dict(word.split("=") for word in line.removeprefix("OK ").split())


def check_many_clients():
    with server():
        clients = [Client() for _ in range(100)]
        for client in clients:
            assert len(client.rows("STRETCHES")) == 22
            client.socket.sendall(b"ADD storeroom\n")
        added = [int(fields(client.replies.readline())["carrier"]) for client in clients]
        assert sorted(added) == list(range(31, 131))


check_many_clients()
