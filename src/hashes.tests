import codec

// The expected values come from Python's hashlib.
expect codec.hex(leaf([2; 16], [3; 32]))
  == "c183cbc5393022ae8ecaac75b64b6fd84cb19b294dabcb3ffa2aa2feb6e163e8"

expect codec.hex(inner([2; 32], [3; 32]))
  == "f76475df4f1da410c4ceb75d9eaced17fe47c310c7a3488f3bba063e65b8c25d"

expect codec.hex(dated(Date { year: 2026, month: 12, day: 18 }, [3; 32]))
  == "fb26a8514cee994506d7cde4b36d569ced0d10a9e707ebef2030772085f49f19"

// An early day has ten characters too, as in 0987-06-05.
expect codec.hex(dated(Date { year: 987, month: 6, day: 5 }, [3; 32]))
  == "dac69fcb5d611866790bd9c67aeaf0cbf6dd3313cd7bf303ae625b7fdad6eb4a"
