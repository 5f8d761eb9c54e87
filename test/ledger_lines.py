"""A ledger's lines, as README.md's "Formats" gives them. This shares no code with the program."""
import zlib

LINE_BYTES = 137  # including the LF
CRLF_LINE_BYTES = LINE_BYTES + 1


def with_crc(fields):
    """Finishes a line that has all of its other fields."""
    return fields + b" %08x\n" % zlib.crc32(fields)


def make_line(number, batch_size, seconds, root=b"ab" * 32):
    return with_crc(b"%020d %020d %020d %s" % (number, batch_size, seconds, root))


def lf(text):
    """Leaves the line ends alone, so that a loop can try `lf` and then `crlf`."""
    return text


def crlf(text):
    return text.replace(b"\n", b"\r\n")
