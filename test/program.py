"""Runs the built program, for the scripts beside this file."""
import contextlib
import os
import subprocess

PROGRAM = os.environ["PROGRAM"]


@contextlib.contextmanager
def running(command, stdout=subprocess.PIPE, prepare=None):
    """Yields a process, and kills it afterward. It calls `prepare` just before the program starts."""
    with subprocess.Popen(command, stdout=stdout, preexec_fn=prepare) as process:
        try:
            yield process
        finally:
            process.kill()


@contextlib.contextmanager
def reflector(prepare=None):
    """Yields a reflector on loopback and its port. It has to stop cleanly afterward."""
    with running([PROGRAM, "serve", "--listen", "127.0.0.1:0"], prepare=prepare) as server:
        yield server, int(server.stdout.readline().rsplit(b":", 1)[1])
        server.terminate()
        assert server.wait(10) == 0


def probe_command(port, *options):
    return [PROGRAM, "probe", "--to", f"127.0.0.1:{port}", *options]


def output_of(arguments, journal):
    """Returns the lines that `report` or `outages` prints, with one space between words."""
    output = subprocess.check_output([PROGRAM, *arguments], input=journal, text=True, timeout=120)
    return [" ".join(line.split()) for line in output.splitlines()]
