# What the scripts share: how to assemble and run with the built program, $PROGRAM, and how to name
# a check. This file isn't a script itself.
import contextlib
import os
import random
import subprocess
from pathlib import Path
from subprocess import PIPE

PROGRAM = os.environ["PROGRAM"]
EXAMPLES = Path(__file__).resolve().parent.parent / "examples"


# Runs the function at once. Each check starts from the same seed, so that none depends on another.
def check(function):
    print(function.__name__, flush=True)
    random.seed(1)
    function()


# Assembles instructions that are separated by slashes or newlines, and returns the program's file.
def assemble(source):
    Path("source").write_text(source.replace("/", "\n"))
    return assemble_file(Path("source"))


def assemble_file(path):
    program = f"{path.stem}.rap"
    subprocess.run([PROGRAM, "asm", path, "-o", program], check=True)
    return program


# Runs a program to its end. The settings are subprocess.run's, and both outputs are kept by default.
def run(program, *options, **settings):
    settings = dict(stdout=PIPE, stderr=PIPE, timeout=20) | settings
    return subprocess.run([PROGRAM, "run", program, *options], **settings)


# Starts a program with a pipe for each stream by default, and kills it when the block ends.
@contextlib.contextmanager
def running(program, *options, **settings):
    settings = dict(stdin=PIPE, stdout=PIPE, stderr=PIPE, bufsize=0) | settings
    with subprocess.Popen([PROGRAM, "run", program, *options], **settings) as process:
        try:
            yield process
        finally:
            process.kill()
