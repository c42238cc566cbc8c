"""Plays the user of the built program."""
import os
import re
import subprocess
from dataclasses import dataclass

import model

PROGRAM = os.environ["PROGRAM"]


@dataclass
class Ending:
    code: int
    report: str
    answers: list

    def is_contradiction(self):
        return (self.code == 1 and "contradictory" in self.report
                and "whatfloat imitate" not in self.report)

    def imitation(self):
        """The options in the report's command."""
        return re.search(r"whatfloat imitate (.*)", self.report)[1]


def converse(device, width):
    """Answers each question as it's asked. The device takes a calculation and gives its reading."""
    program = subprocess.Popen([PROGRAM, "ask", f"--display={width}"], text=True,
                               stdin=subprocess.PIPE, stdout=subprocess.PIPE)
    answers, printed = [], ""
    while not printed.endswith("`done`: "):
        character = program.stdout.read(1)
        assert character, printed
        printed += character
        if printed.endswith(" = ") and (asked := re.search(r"Question .*:\n  (.*) = $", printed)):
            answers.append((asked[1], device(asked[1])))
            print(answers[-1][1], file=program.stdin, flush=True)
            printed = ""
    program.communicate("done\n")
    return Ending(program.returncode, printed, answers)


def converse_as(m):
    """Answers as the model of this machine does."""
    return converse(lambda text: model.answer(m, text), m["display"])


def options_of(m):
    return [f"--{name}={value}" for name, value in m.items()]


def imitate(options, calculations):
    """Returns what `imitate` shows for each calculation."""
    return subprocess.run([PROGRAM, "imitate", *options], input="\n".join(calculations), text=True,
                          capture_output=True, check=True).stdout.split()
