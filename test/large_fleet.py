#!/usr/bin/env python3
# Takes a fleet of 100,000 terminals through a first run, a chain-wide change, a rejection and a hold.
# Then it forgets them all, and gives their ids to new ones, swaps half of those, and loses the record.
import json
import os
import subprocess
import time

STORES, TERMINALS_PER_STORE = 10_000, 10
COUNT = STORES * TERMINALS_PER_STORE


def owed(*args):
    started = time.monotonic()
    output = subprocess.run([os.environ["PROGRAM"], *args], check=True, stdout=subprocess.PIPE).stdout
    print(f"{' '.join(args[:3])}: {time.monotonic() - started:.1f} s")
    return output.decode()


def write_settings(presets, **top_level):
    settings = {f"receipt.line{n}": f"Line {n} of the receipt" for n in range(16)}
    settings |= {"tip.enabled": True, "tip.presets": presets, "languages": ["en", "fr"]}
    stores = {
        f"S{store}": {
            "settings": {"receipt.line0": f"Store {store}"},
            "terminals": {f"T{store}-{n}": {} for n in range(TERMINALS_PER_STORE)},
        }
        for store in range(STORES)
    }
    with open("settings.json", "w") as file:
        json.dump({
            **top_level,
            "names": list(settings),
            "groups": {"tipping": ["tip.enabled", "tip.presets"]},
            "chains": {"C": {"settings": settings, "stores": stores}},
        }, file)


def outbox():
    with open("outbox.jsonl") as file:
        yield from map(json.loads, file)


def answer_all(**answer):
    with open("acks.jsonl", "a") as file:
        for message in outbox():
            print(json.dumps({"terminal": message["terminal"], "version": message["version"], **answer}), file=file)


write_settings([10, 15])
assert f"0 updates, {COUNT:,} replacements" in owed("run")

answer_all(result="applied")
write_settings([150])
assert f"{COUNT:,} updates, 0 replacements" in owed("run", "acks.jsonl")
assert all(message["set"] == {"tip.enabled": True, "tip.presets": [150]} for message in outbox())

answer_all(result="rejected", settings=["tip.presets"], reason="too high")
owed("run", "acks.jsonl")
assert owed("status").splitlines()[-1].split() == ["tip.presets", str(COUNT), str(COUNT), "too", "high"]
assert "rejected tip.presets: too high" in owed("show", "T0-0")

owed("resend", "T0-0")
answer_all(result="applied")
assert "0 updates, 1 replacement." in owed("run", "acks.jsonl")

answer_all(result="applied")
write_settings([200], hold_after=1)
owed("run", "acks.jsonl")
answer_all(result="rejected", settings=["tip.presets"], reason="too high")
assert owed("run", "acks.jsonl").endswith(f"0 updates, 0 replacements.\nHeld back on {COUNT:,} terminals.\n")
assert owed("status").count("tip.enabled, tip.presets  too high\n") == COUNT
assert owed("show", "T0-0").endswith("tip.enabled, tip.presets  too high\n")
assert owed("retry", "tip.enabled") == f"Released {COUNT:,} holds.\n"
assert owed("run").endswith(f"{COUNT:,} updates, 0 replacements.\n")

versions = {message["terminal"]: message["version"] for message in outbox()}
ids = list(versions)
with open("settings.json", "w") as file:
    json.dump({"names": [], "chains": {}}, file)

# A command line has room for only so many ids.
for half in ids[::2], ids[1::2]:
    assert owed("forget", *half) == f"Forgot {len(half):,} terminals.\n"
owed("run", "acks.jsonl")
with open("record.bin", "rb") as file:
    record = file.read()
assert len(record) <= sum(len(id) + 100 for id in ids)
assert b"receipt" not in record and b"too high" not in record

write_settings([200], hold_after=1)
assert owed("run", "acks.jsonl").endswith(f"0 updates, {COUNT:,} replacements.\n")
assert all(message["version"] == versions[message["terminal"]] + 1 for message in outbox())

answer_all(result="applied")
owed("run", "acks.jsonl")
swapped = ids[::2]
owed("resend", *swapped)
owed("run")
answer_all(result="rejected", settings=["tip.presets"])
assert owed("run", "acks.jsonl").endswith(f"Held back on {len(swapped):,} terminals.\n")
assert not any("tip.enabled" in message["settings"] for message in outbox())

# The record is lost while they're all out of settings.json.
with open("settings.json", "w") as file:
    json.dump({"names": [], "chains": {}}, file)
os.remove("record.bin")
owed("--recovering", "run", "acks.jsonl")
write_settings([200])
assert owed("run").endswith(f"0 updates, {COUNT:,} replacements.\n")
swapped = set(swapped)
for message in outbox():
    assert message["version"] == versions[message["terminal"]] + (4 if message["terminal"] in swapped else 2)
