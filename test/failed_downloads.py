#!/usr/bin/env python3
"""Verifies with the built program, $PROGRAM, against a ledger that's empty or is an error page."""
from copies import NO_INTACT_ENTRY, expect_entries, verify
from ledger_lines import crlf, lf

# A failed download is a failure, and not a no.
SECOND_RECEIPT = b'{"entry":2,"batch_size":2,"position":0,"salt":"EREREREREREREREREREREQ==","siblings":["eMIvuD1e4ZF9kWDrAu6jQ3HALj2Z4xTlgvUHZ3jUYeo="],"marks":["PcyASA=="]}\n'
for ends in lf, crlf:
    for download in b"", b"<html>404 Not Found</html>\n":
        assert verify(b"the lease\n", SECOND_RECEIPT, ends(download)) == NO_INTACT_ENTRY

    expect_entries(ends(b""), "ee")
    expect_entries(ends(b"<p>Try again later</p>\n" * 10), "dde")
