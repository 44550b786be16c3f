"""A server that only starts its backend for a request. It's for first_check.py.

`lazy_stack.py NAME NUMBER` leaves its port in the file NAME. From that number of requests on, each
one starts the backend if it's gone.
"""
import itertools
import socket
import subprocess
import sys

name, first = sys.argv[1], int(sys.argv[2])
listener = socket.create_server(("127.0.0.1", 0))
with open(name, "w") as port:
    port.write(str(listener.getsockname()[1]))

backend = None
for number in itertools.count(1):
    with listener.accept()[0] as client:
        if number >= first and (backend is None or backend.poll() is not None):
            backend = subprocess.Popen(["backend", "999"], executable="sleep")
        client.send(b"served\n")
