"""Runs the built program, for the scripts in this folder. A shell reads the arguments, so they may redirect."""
import subprocess


def start(arguments, stdin=None, stdout=subprocess.PIPE):
    return subprocess.Popen(f'exec "$PROGRAM" {arguments}', shell=True, stdin=stdin, stdout=stdout)


def finish(process):
    """Returns the exit code, and the bytes that were printed."""
    try:
        printed, _ = process.communicate(timeout=120)
    finally:
        process.kill()
    return process.returncode, printed


def run(arguments, stdin=None, stdout=subprocess.PIPE):
    """Returns the bytes that were printed, by a run that has to succeed."""
    code, printed = finish(start(arguments, stdin, stdout))
    assert code == 0, f"`{arguments}` exited with {code}"
    return printed
