#!/usr/bin/env python3
# Runs many leads through the built program, $PROGRAM, and checks the results against the helpers'
# own logs. To try a larger file, give the number of leads.
import csv, json, os, re, shutil, subprocess, sys, time

COUNT = int(sys.argv[1]) if len(sys.argv) > 1 else 10_000

# It misses one question in five, and logs each with its answer.
HELPER = """
import json, os, sys, zlib
name, *supplies = sys.argv[1:]
log = os.open("asked", os.O_WRONLY | os.O_APPEND | os.O_CREAT)
for line in sys.stdin:
    question = json.loads(line)
    [(field, value)] = question["fields"].items()
    found = {key: value.split("@")[-1] if key == "domain" else f"{name}-{key}" for key in supplies}
    if zlib.crc32(f"{name} {value}".encode()) % 5 == 0:
        found = {}
    os.write(log, (json.dumps([name, field, value, found]) + "\\n").encode())
    print(json.dumps({"id": question["id"], "fields": found}), flush=True)
"""
WANTED = ["size", "industry", "region"]
HELPERS = {
    "whois": ("email", ["domain"], 1),
    "firms": ("domain", ["size", "industry"], 4),
    "geo": ("domain", ["region"], 1),
    "dear": ("email", WANTED, 20),
}

with open("helpers.json", "w") as file:
    json.dump({"helpers": [
        dict(name=name, command=[sys.executable, "-c", HELPER, name, *supplies], requires=[field],
             supplies=supplies, cents=cents, copies=8)
        for name, (field, supplies, cents) in HELPERS.items()
    ]}, file)

# whois finds a domain as it's spelled in the e-mail address. The last has no plain form.
SPELLINGS = ["c{}.com", "C{}.com", "www.c{}.com", "HTTPS://www.C{}.com/", "c{}.com/", "shop.c{}.com", "www.c{}.com/About"]


def as_sent(field, value):
    plain = re.fullmatch(r"(?:https?://)?(?:www\.)*([a-z0-9.-]+)/?", value.lower())
    return plain[1] if plain and field == "domain" else value


entered = [
    dict(id=str(n), email="" if n % 50 == 0 else f"p{n}@" + SPELLINGS[n // 2 % 7].format(n * 7919 % (COUNT // 3)),
         size=f' {n}, "about"' if n % 7 == 0 else "")
    for n in range(COUNT)
]
with open("leads.csv", "w", newline="") as file:
    writer = csv.DictWriter(file, ["id", "email", "size"])
    writer.writeheader()
    writer.writerows(entered)


def run(budget, *options):
    began = time.monotonic()
    arguments = ["leads.csv", "--helpers", "helpers.json", "--budget", str(budget), "--out", "out", *options]
    summary = subprocess.run([os.environ["PROGRAM"], *arguments], stdout=subprocess.PIPE, text=True, check=True).stdout
    print(f"{time.monotonic() - began:.1f} s:", summary.replace("\n", "; "))

    log = [json.loads(line) for line in open("asked")]
    answers = {(name, value): found for name, _, value, found in log}
    assert len(answers) == len(log), "a question was asked twice"
    assert all(field == HELPERS[name][0] and value for name, field, value, _ in log)
    assert all(value == as_sent(field, value) for _, field, value, _ in log), "a domain wasn't plain"
    bill = sum(HELPERS[name][2] for name, *_ in log)
    assert bill <= budget and f"\n{bill}c of" in summary

    finished, unfinished = (list(csv.DictReader(open(f"out/{name}.csv", newline=""))) for name in ["finished", "unfinished"])
    assert sorted(int(row["id"]) for row in finished + unfinished) == list(range(COUNT))
    assert all(row[field] for row in finished for field in WANTED)
    assert all(row["why unfinished"] and not all(row[field] for field in WANTED) for row in unfinished)
    for row in finished + unfinished:
        for field in ["email", "domain", *WANTED]:
            source, own = row[f"source of {field}"], entered[int(row["id"])].get(field)
            if own:
                assert (row[field], source) == (own, "team")
            elif row[field]:
                required = HELPERS[source][0]
                assert row[field] == answers[source, as_sent(required, row[required])][field]

    report = []
    for name, (_, _, cents) in HELPERS.items():
        given = [found for asked, _, _, found in log if asked == name]
        missed = given.count({})
        cells = sum(row[f"source of {field}"] == name for row in finished + unfinished for field in ["domain", *WANTED])
        report.append(f"{name}: asked {len(given)}, found {len(given) - missed}, missed {missed}, "
                      f"unanswered 0, spent {len(given) * cents}c, cells {cells}")
    assert summary.splitlines()[2:] == (report if "--report" in options else [])

    return finished, unfinished, bill


run(COUNT * 2)
complete = run(COUNT * 100)
assert all(row["why unfinished"].startswith("no route") for row in complete[1])
assert run(COUNT * 100) == complete
assert run(COUNT * 100, "--learn", "--report") == complete

# In a new folder, learning finishes the same leads if there's enough money.
shutil.rmtree("out")
os.remove("asked")
run(COUNT * 2, "--learn", "--report")
learned = run(COUNT * 100, "--learn", "--report")
assert [row["id"] for row in learned[0]] == [row["id"] for row in complete[0]]
