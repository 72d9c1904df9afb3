"""Runs the built program for the scripts in this folder. It isn't a test itself."""
import json
import os
import subprocess
import time


def write(name, lines):
    with open(name, "w", encoding="utf-8") as file:
        file.write("".join(line + "\n" for line in lines))


def nest(name, words, time_limit, **settings):
    """Returns the JSON for a dictionary, and prints how long it took.

    Each of `settings` is a `profile`, a `spelling` or `decisions`. Like `words`, it's a list of
    lines. `time_limit` is in seconds, or None.
    """
    write("words", words)
    command = [os.environ["PROGRAM"], "words", "--out", "out"]
    for option, lines in settings.items():
        write(option, lines)
        command += [f"--{option}", option]

    print(f"{name}, {len(words)} lines", flush=True)
    start = time.monotonic()
    subprocess.run(command, check=True, timeout=time_limit)
    print(f"took {time.monotonic() - start:.1f} s", flush=True)
    with open("out", encoding="utf-8") as file:
        return json.load(file)
