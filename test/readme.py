#!/usr/bin/env python3
# Runs the commands in README.md's example, in a copy of the files that they need, and expects what
# it shows. Only the port and the dates differ, and the program has been built already.
import os
import pathlib
import re
import shutil
import signal
import subprocess

project = pathlib.Path(__file__).resolve().parent.parent
blocks = re.findall(r"^```console\n(.*?)^```$", (project / "README.md").read_text(), re.M | re.S)
lines = "".join(blocks).splitlines()
commands = [line[2:] for line in lines if line.startswith("$ ")]
shown = [line for line in lines if not line.startswith("$ ")]
assert any(" apply " in command for command in commands)

for folder in ["example", "test"]:
    shutil.copytree(project / folder, folder)
pathlib.Path("tmp").mkdir()
pathlib.Path("tmp/roster-transfer").symlink_to(os.environ["PROGRAM"])

script = "\n".join(commands).replace("8765", os.environ["PORT"])
with open("printed", "w") as printed:
    shell = subprocess.Popen(["sh", "-ec", script], stdout=printed, stderr=printed, start_new_session=True)
try:
    code = shell.wait(60)
finally:
    # The example stops its own service, unless one of its commands fails first.
    if shell.returncode != 0:
        os.killpg(shell.pid, signal.SIGKILL)


def undated(text):
    return re.sub(r"\d{4}-\d\d-\d\d", "DATE", text)


output = pathlib.Path("printed").read_text()
assert code == 0 and undated(output) == undated("\n".join(shown) + "\n"), output
