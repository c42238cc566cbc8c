"""Plays the user at `ask`."""
import os
import re
import subprocess

PROGRAM = os.environ["PROGRAM"]


def converse(device, width):
    """Answers each question as it's asked. Returns the exit code, the report and the answers."""
    program = subprocess.Popen([PROGRAM, "ask", f"--display={width}"], text=True,
                               stdin=subprocess.PIPE, stdout=subprocess.PIPE)
    answers, printed = [], ""
    while not printed.endswith("`done`: "):
        character = program.stdout.read(1)
        assert character, printed
        printed += character
        if printed.endswith(" = ") and (asked := re.search(r"Question .*:\n  (.*) = $", printed)):
            answers.append((asked[1], device(asked[1])))
            print(answers[-1][1], file=program.stdin, flush=True)
            printed = ""
    program.communicate("done\n")
    return program.returncode, printed, answers
