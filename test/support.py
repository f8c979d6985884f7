"""What the scripts share: the built program, the header's layout and a way to run named tests."""
import collections
import os
import struct
import tempfile

PROGRAM = os.environ["PROGRAM"]
SECOND = 1_000_000  # Times are in microseconds.

# This is written from README.md's table, so it also checks the program's reading of that.
LAYOUT = struct.Struct(">Q16s16sHHBBI")
HEADER_SIZE = LAYOUT.size
Key = collections.namedtuple("Key", "source destination source_port destination_port version protocol")


def host(number):
    """The key of UDP from the IPv4 address with this number. Its other fields are 0."""
    return Key(number.to_bytes(16, "big"), bytes(16), 0, 0, 4, 17)


def header(key, time=0, length=60):
    return LAYOUT.pack(time, *key, length)


def one_from_each(numbers):
    """A file that has one packet from each of these hosts."""
    return b"".join(header(host(number)) for number in numbers)


def run_tests(names):
    """Calls each function whose name starts with test_, in an empty folder of its own."""
    top = os.getcwd()
    for name, test in list(names.items()):
        if name.startswith("test_"):
            os.chdir(tempfile.mkdtemp(dir=top))
            test()
