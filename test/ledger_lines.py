"""A ledger's lines, as README.md's "Formats" gives them. This shares no code with the program."""
import zlib

LINE_BYTES = 137  # including the LF
CRLF_LINE_BYTES = LINE_BYTES + 1

# A CRLF line is one byte longer, so after LINE_BYTES of them the extra CRs add up to a whole line.
# This is the first line after that. It begins just where an LF file's next line would.
ALIGNED = LINE_BYTES + 1

# What a seal added to a file that was one byte into a line, as one with a single CRLF line is.
PADDING = b" " * (LINE_BYTES - 2) + b"\n"


def with_crc(fields):
    """Finishes a line that has all of its other fields."""
    return fields + b" %08x\n" % zlib.crc32(fields)


def make_line(number, batch_size, seconds, root=b"ab" * 32):
    return with_crc(b"%020d %020d %020d %s" % (number, batch_size, seconds, root))


def lf(text):
    """Leaves the line ends alone, so that a loop can try `lf` and then `crlf`."""
    return text


def crlf(text):
    return text.replace(b"\n", b"\r\n")
