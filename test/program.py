"""Runs the built program, for the scripts that look at its picture."""
import os
import subprocess
from pathlib import Path
from typing import NamedTuple
from xml.etree import ElementTree

# To vary this row, add an option again, since only the last counts.
GARDEN = "--frame 600 --angle 25 --cycle 40s --ruler 1 32 30 35 28 31 33 29 34 30 27 32 31"

PICTURE = Path("conkers.svg")


class Output(NamedTuple):
    report: str
    svg: bytes


def run(arguments):
    report = subprocess.check_output([os.environ["PROGRAM"], *arguments.split()], encoding="utf-8")
    ElementTree.parse(PICTURE)  # A browser shows nothing of a file that isn't well-formed XML.
    return Output(report, PICTURE.read_bytes())


def show(screen, arguments):
    """Opens the run's picture on this screen, and returns its report."""
    report = run(arguments).report
    screen.open(PICTURE)
    return report
