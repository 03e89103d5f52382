#!/usr/bin/env python3
# Runs the built program, $PROGRAM, with real helpers that say when they're ready, or fail to.
import json, os, subprocess, sys

HELPER = """
import json, sys, time
mode = sys.argv[1]
if mode == "badkey":
    time.sleep(3)
    sys.exit("bad key")
while True:
    if mode != "silent":
        print(json.dumps({"ready": True}), flush=True)
    question = json.loads(sys.stdin.readline() or sys.exit())
    if mode == "crash" and question["fields"]["domain"] == "c0":
        sys.exit(1)
    print(json.dumps({"id": question["id"], "fields": {"size": 250}}), flush=True)
    if mode == "once":
        break
"""


def helper(mode, **settings):
    return dict(name="firms", command=[sys.executable, "-c", HELPER, mode], requires=["domain"],
                supplies=["size"], cents=5, says_ready=True) | settings


def check(out, count, helpers, code, finished, cents):
    with open("helpers.json", "w") as file:
        json.dump(dict(wanted=["size"], helpers=helpers), file)
    with open("leads.csv", "w") as file:
        file.write("domain\n" + "".join(f"c{n}\n" for n in range(count)))
    arguments = ["leads.csv", "--helpers", "helpers.json", "--budget", "500", "--out", out]
    run = subprocess.run([os.environ["PROGRAM"], *arguments], capture_output=True, text=True, timeout=60)
    summary = f"{finished} finished, {count - finished} unfinished\n{cents}c of"
    assert run.returncode == code and run.stdout.startswith(summary), run


check("once", 20, [helper("once")], code=0, finished=20, cents=100)
check("crash", 3, [helper("crash")], code=0, finished=2, cents=15)

check("key", 100, [helper("badkey", copies=20)], code=3, finished=0, cents=0)
check("key", 100, [helper("mended", copies=20)], code=0, finished=100, cents=500)

never_ready = helper("silent", copies=5, timeout_seconds=1)
premium = helper("silent", name="premium", cents=9, says_ready=False)
check("silent", 2, [never_ready, premium], code=3, finished=2, cents=18)
