#!/usr/bin/env python3
"""Runs programs in a project that has added this package, as its users do."""

import re
import subprocess
import sys
import tempfile
from pathlib import Path

PACKAGE = Path(__file__).resolve().parent.parent
README_PROGRAMS = re.findall(r"```stet\n(.*?)```", (PACKAGE / "README.md").read_text(), re.S)


def stet(project, *args):
    done = subprocess.run(["stet", *args], cwd=project, capture_output=True, text=True)
    if done.returncode != 0:
        sys.exit(f"stet {args[0]} failed:\n{done.stdout}{done.stderr}")
    return done.stdout


def expect_as_commented(project, title, program):
    """The comment after each print gives its line, or its lines with ", then " between them."""
    comments = re.findall(r"Console\.print\(.*\)  // (.*)", program)
    expected = [line for comment in comments for line in comment.split(", then ")]
    (project / "src/main.stet").write_text(program)
    printed = stet(project, "run", "src/main.stet").splitlines()
    if printed != expected:
        sys.exit(f"{title} printed {printed}, and not {expected}")


TRIPLING = """
fn tripled(fraction: Fraction) -> Fraction {
  denominator = fraction.denominator.add(fraction.denominator).add(fraction.denominator)
  Fraction { numerator: fraction.numerator.mul_int(3), denominator }
}
"""


def try_readme_programs(project):
    """Users copy these, so what they print mustn't depend on fractions being in lowest terms."""
    for number, program in enumerate(README_PROGRAMS, 1):
        title = f"README.md's program {number}"
        expect_as_commented(project, title, program)
        tripled, count = re.subn(r"Fraction(\.from_ints)?\(.*\)", r"tripled(\g<0>)", program)
        if count > 0:
            expect_as_commented(project, f"{title}, with its parts tripled,", tripled + TRIPLING)


PRINTING = """import local/fractionkey { Column }

fn main() {
  (ascending, descending) = (Column {}, Column { direction: :descending, nulls: :last })
  Console.print("{ascending.bounds([0xe0])}")  // [3, 13/4]
  Console.print("{descending.bounds([0x1f])}")  // [3, 13/4]
  Console.print("{ascending.bounds([0x9f, 0x80, 0x00, 0x01])}")  // [1/2, 1/2]
  Console.print("{ascending.bounds([0x01])}")  // null
  Console.print("{descending.bounds([0xfe, 0x00, 0x04])}")  // null
  Console.print("{ascending.bounds([])}")  // any value or null
}
"""


def try_printing_every_type(project):
    """Inside the package every type prints, so only a check from outside means anything."""
    source = "".join(path.read_text() for path in sorted(PACKAGE.glob("*.stet")))
    names = re.findall(r"^pub (?:type|data) (\w+)", source, re.M)
    names.remove("Value")  # Only claims can use this one.
    program = "import local/fractionkey\n\nfn main() {}\n"
    for name in names:
        program += f'\npub fn show_{name.lower()}(x: fractionkey.{name}) -> Text {{ "{{x}}" }}\n'
    (project / "src/main.stet").write_text(program)
    stet(project, "check", "src/main.stet")


with tempfile.TemporaryDirectory() as folder:
    project = Path(folder) / "user"
    stet(folder, "new", "user", "tool", "empty")
    stet(project, "add", PACKAGE, "local/fractionkey")
    try_readme_programs(project)
    try_printing_every_type(project)
    expect_as_commented(project, "The program that prints", PRINTING)
