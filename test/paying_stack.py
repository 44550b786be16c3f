"""A supervisor that restarts its ledger or its gateway at once. It's for check_cases.py.

`paying_stack.py FAULT` runs it in the folder FAULT, where each member leaves its port in a file.
"""
import os
import socket
import subprocess
import sys
import time

# When a restarted ledger refuses payments, in seconds from its start.
OUTAGES = {"slow": (0, 1), "early": (0.8, 1.2), "late": (2.8, 3.2)}


def connect(name):
    with open(name) as port:
        return socket.create_connection(("127.0.0.1", int(port.read())))


def clients(name):
    listener = socket.create_server(("127.0.0.1", 0))
    with open(f"{name}.{os.getpid()}", "w") as port:
        port.write(str(listener.getsockname()[1]))
    os.rename(port.name, name)  # Two that start together mustn't clash over the file.
    while True:
        yield listener.accept()[0]


def start(role, **variables):
    arguments = [sys.executable, "-S", __file__, role]
    return os.spawnve(os.P_NOWAIT, sys.executable, arguments, {**os.environ, **variables})


def supervisor(fault):
    os.makedirs(fault, exist_ok=True)
    os.chdir(fault)
    for name in os.listdir():
        os.remove(name)
    roles = {start(role, FAULT=fault): role for role in ["ledger", "gateway"]}
    while True:
        role = roles.pop(os.wait()[0])
        for _ in range(2 if (role, fault) == ("ledger", "doubled") else 1):
            roles[start(role, FAULT=fault, RESTARTED=str(time.monotonic()))] = role


def ledger():
    if "RESTARTED" in os.environ:
        os.close(os.open("restarted", os.O_CREAT))
    fault = os.environ["FAULT"] if "RESTARTED" in os.environ else "none"
    restarted = float(os.environ.get("RESTARTED", 0))
    begin, end = OUTAGES.get(fault, (0, 0))
    for gateway in clients("ledger"):
        if fault == "hung":
            time.sleep(1000)
        with gateway:
            if not begin <= time.monotonic() - restarted < end:
                gateway.send(str(os.getpid()).encode())


def gateway():
    partner = None
    for customer in clients("gateway"):
        if os.environ["FAULT"] == "printing":
            subprocess.run(["receipt", "0.2"], executable="sleep")
        time.sleep(0.03)
        try:
            with customer, connect("ledger") as connection:
                answer = connection.recv(100)
                partner = partner or answer
                if answer and (answer == partner or os.environ["FAULT"] != "stale"):
                    customer.send(b"paid\n")
        except OSError:
            continue


if sys.argv[1] in ["ledger", "gateway"]:
    globals()[sys.argv[1]]()
else:
    supervisor(sys.argv[1])
