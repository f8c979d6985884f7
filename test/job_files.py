"""The files that the job's tests give it."""
from support import HEADER_SIZE, SECOND, header, host

REJECTED = bytes(HEADER_SIZE)


def packet(number, second):
    """The header of 60 bytes from 0.0.0.`number`.

    Its time ends in the byte 32, so that it's rejected if seven bytes were lost before it.
    """
    return header(host(number), (1_700_000_000 + second) * SECOND + 32)


# Each file has one flow, which is idle by the time of the next.
THREE_FILES = {f"000{at}.bin": packet(at, at * 60) for at in range(3)}

# Each file ends a flow of the one before it, and goes on with another.
LINKED_FILES = {f"000{at}.bin": packet(at, at * 10 - 6) + packet(9, at * 10) for at in range(3)}
TWO_FILES = dict(list(LINKED_FILES.items())[:2])
