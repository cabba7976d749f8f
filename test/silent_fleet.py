#!/usr/bin/env python3
# Takes 1,000 terminals that never answer through 120 changes, and watches the size of the record.
import json
import os
import subprocess

sizes = {}
for change in range(1, 121):
    settings = {f"receipt.line{n}": f"Line {n} of the receipt" for n in range(18)}
    settings["receipt.footer"] = f"Offer {change:03}"
    stores = {"S": {"terminals": {f"T{n}": {} for n in range(1_000)}}}
    with open("settings.json", "w") as file:
        json.dump({"names": list(settings), "chains": {"C": {"settings": settings, "stores": stores}}}, file)
    subprocess.run([os.environ["PROGRAM"], "run"], check=True, stdout=subprocess.DEVNULL)
    sizes[change] = os.path.getsize("record.bin")

assert sizes[120] < 4 * sizes[1] * 1.01, sizes

# The versions from 24 to 255 all take the same number of bytes.
assert sizes[120] == sizes[30], sizes
