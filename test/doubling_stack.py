"""A supervisor that restarts its worker, and later doubles it for a while. It's for paused.py."""
import signal
import subprocess
import time


def start():
    return subprocess.Popen(["tail", "-f", "/dev/null"])


start().wait()
start()
print("restarted", flush=True)
time.sleep(1.7)
double = start()
time.sleep(0.5)
double.kill()
signal.pause()
