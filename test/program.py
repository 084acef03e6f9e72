# How the scripts run the built program.
import os
import subprocess


def attempt(*arguments, input="", cwd=None):
    """Returns the exit code, the output and the errors."""
    command = [os.environ["PROGRAM"], *map(str, arguments)]
    done = subprocess.run(command, input=input.encode(), cwd=cwd, capture_output=True)
    return done.returncode, done.stdout.decode(), done.stderr.decode()


def run(*arguments, input="", may_find_nothing=False):
    """Returns the output of a command that has to go well."""
    code, output, errors = attempt(*arguments, input=input)
    wanted = 1 if may_find_nothing and output.startswith("0 finds") else 0
    assert (code, errors) == (wanted, ""), (arguments, code, errors)
    return output
