"""How every script writes its files and runs the built program."""
import os
import resource
import subprocess
from pathlib import Path

import plain_model as model

PROGRAM = os.environ["PROGRAM"]


def write_lab(settings, samples, history=()):
    """Writes the file `lab`, and returns its bytes."""
    file = model.lab_file(settings, samples, history)
    Path("lab").write_bytes(file)
    return file


def write_limits(lines):
    """Writes the file `limits`."""
    Path("limits").write_text("\n".join(lines))


def recheck(*arguments, cpu_seconds=None):
    """Runs a command that has to finish with no error. A limit on its speed is in CPU time, which a
    busy machine changes least."""
    def limit():
        resource.setrlimit(resource.RLIMIT_CPU, (cpu_seconds, cpu_seconds))

    done = subprocess.run([PROGRAM, *arguments], capture_output=True, encoding="utf-8",
                          preexec_fn=limit if cpu_seconds else None, timeout=60)
    assert done.returncode in (0, 1) and not done.stderr, (arguments, done.returncode, done.stderr)
    return done
