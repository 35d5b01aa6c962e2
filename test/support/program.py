"""Runs the built program, $PROGRAM, on files in the script's own empty folder."""
import collections, csv, io, os, subprocess, time
from fractions import Fraction
from . import records


def write_files(blocks, addresses, streets_text=records.streets_text):
    for path, text in (("streets.csv", streets_text(blocks)), ("addresses.csv", records.addresses_text(addresses))):
        with open(path, "w", encoding="utf-8", newline="") as file:
            file.write(text)


def read_file(path):
    """Its text, with its line endings and any byte-order mark as they are."""
    with open(path, encoding="utf-8", newline="") as file:
        return file.read()


def run(*options, streets="streets.csv"):
    """What the program prints. Every script plants mistakes, so it has to exit with 1."""
    start = time.monotonic()
    ran = subprocess.run([os.environ["PROGRAM"], *options, streets, "addresses.csv"], capture_output=True, text=True)
    print(f"{time.monotonic() - start:.1f} s:", *options, streets)
    assert (ran.returncode, ran.stderr) == (1, ""), (ran.returncode, ran.stderr)
    return ran.stdout


def csv_rows(*options, streets="streets.csv"):
    return csv.DictReader(io.StringIO(run("--csv", *options, streets=streets)))


def sheet(*options, streets="streets.csv"):
    """The rows of the reversals and repairs, and each address's rows by its id."""
    advice, by_id = [], {}
    for row in csv_rows(*options, streets=streets):
        (by_id.setdefault(row["id"], []) if row["id"] else advice).append(row)
    return advice, by_id


def place_in(row):
    return tuple(map(Fraction, row["nearest"][1:-1].split()))


def expect_findings(expected, *options):
    """`expected` counts the rows of each (street, finding, block), apart from those that are correct."""
    rows = (row for row in csv_rows(*options) if row["finding"] != "correct")
    found = collections.Counter((row["street"], row["finding"], row["block"]) for row in rows)
    assert found == expected, (list(found - expected)[:5], list(expected - found)[:5])
