"""A supervisor whose one worker has no command line for its whole life. It's for blanks.py."""
import subprocess

while True:
    subprocess.Popen([""], executable="cat", stdin=subprocess.PIPE).wait()
