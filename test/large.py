#!/usr/bin/env python3
"""Opens large templates in the built program, $PROGRAM, edits them and saves them."""
import copy
import json

from designer import saved_after

template = saved_after(b"sq")
small = copy.deepcopy(template)
entries = template["outline"]["entries"]
entries *= 3000 // len(entries)

# These are a hundred nested blocks, and a word that's thousands of lines long.
entries += [{"depth": depth, "part": {"block": "credit"}} for depth in range(100)]
long_row = {"align": "left", "cells": [{"text": "x" * 100_000}], "is_double": False}
entries += [{"depth": 100, "part": {"row": long_row}}]
template["sales"][0]["total"] = -9_999_999_999.99
with open("till.json", "w") as file:
    json.dump(template, file)

# Move the first row down, choose the next width and compare widths, go to the end, and save.
saved = saved_after(b"Jwv\x1b[Fsq")
entries[0], entries[1] = entries[1], entries[0]
assert saved == {**template, "width": 42}

# A file with no word of marks, as older versions wrote, opens. Mark its long row for double width.
with open("till.json", "w") as file:
    file.write(json.dumps(template).replace(', "is_double": false', ""))

saved = saved_after(b"\x1b[Fdsq")
long_row["is_double"] = True
assert saved == template

# Mark a row whose one word is a list of 20,000 prices.
long_row.update(cells=[{"text": "5.00," * 20_000}], is_double=False)
with open("till.json", "w") as file:
    json.dump(template, file)

saved = saved_after(b"\x1b[Fdsq")
long_row["is_double"] = True
assert saved == template

# There are 2,000 sales, and only signed refunds print their original receipt.
sales = small["sales"] = [dict(sale) for sale in small["sales"] * 400]
sales[-1]["address"] = "x" * 100_000
small["outline"]["entries"][7]["part"] = {"block": "signed"}
with open("till.json", "w") as file:
    json.dump(small, file)

# Add a sale for that risk. Then delete the first sale, copy the last but one, and retype its total.
# Esc is written so that the key after it isn't read as Alt and that key.
escape, home, end = b"\x1b[27u", b"\x1b[H", b"\x1b[F"
total = b"\r" + end + b"k\r\x15-$9,999,999,999.99\r"
saved = saved_after(b"!\rS" + home + b"x" + end + b"kc" + total + escape * 2 + b"sq")
assert saved["outline"] == small["outline"] and saved["sales"][:-2] == sales[1:]
copied, added = saved["sales"][-2:]
assert copied == {**sales[-1], "name": "Refund 2", "share": 0, "total": -9_999_999_999.99}
assert added["name"] == "Refund, no tip, unsigned" and not added.get("is_signed")
