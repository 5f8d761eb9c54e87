import codec

// The expected values come from Python's hashlib.
expect codec.hex(leaf([2; 16], [3; 32]))
  == "c183cbc5393022ae8ecaac75b64b6fd84cb19b294dabcb3ffa2aa2feb6e163e8"

expect codec.hex(inner([2; 32], [3; 32]))
  == "f76475df4f1da410c4ceb75d9eaced17fe47c310c7a3488f3bba063e65b8c25d"
