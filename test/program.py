"""Runs the built program, for the scripts in this folder."""
import os
import subprocess

# Finds the colors that the program wrote in hex, rgb() or hsl().
WRITTEN_LITERAL = r"#[0-9a-f]+|(?:rgb|hsl)\([^)]*\)"


def run(palette, *options, check=True):
    """Returns the finished run. With `check`, its exit code has to be 0."""
    command = [os.environ["PROGRAM"], *options]
    return subprocess.run(command, input=palette, capture_output=True, encoding="utf-8", check=check)
