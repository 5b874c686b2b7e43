# What large.py and large_class.py share. It has no #! line, so it isn't run as a test.
import os
import subprocess

SVG = "{http://www.w3.org/2000/svg}"


# Returns what the built program prints. It has to succeed within a minute.
def scaffold(command, stdin=""):
    program = [os.environ["PROGRAM"], *command.split()]
    return subprocess.check_output(program, input=stdin, text=True, timeout=60)
