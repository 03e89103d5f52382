#!/usr/bin/env python3
# Pauses the built program, $PROGRAM, for longer than its helper's timeout, as Ctrl-Z does. The
# helper answers at once, but with more than a pipe holds.
import json, os, signal, subprocess, sys, time

HELPER = """
import json, os, signal, sys
for line in sys.stdin:
    os.kill(int(open("pid").read()), signal.SIGSTOP)
    answer = {"id": json.loads(line)["id"], "fields": {"size": 1}, "page": "x" * 300_000}
    print(json.dumps(answer), flush=True)
"""
TIMEOUT = 4

with open("helpers.json", "w") as file:
    helper = dict(name="firms", command=[sys.executable, "-c", HELPER], requires=["domain"],
                  supplies=["size"], cents=3, timeout_seconds=TIMEOUT)
    json.dump(dict(wanted=["size"], helpers=[helper]), file)
with open("leads.csv", "w") as file:
    file.write("domain\nacme\n")

command = [os.environ["PROGRAM"], "leads.csv", "--helpers", "helpers.json", "--budget", "3", "--out", "out"]
run = subprocess.Popen(["sh", "-c", 'echo $$ > pid; exec "$@"', "sh", *command], stdout=subprocess.PIPE, text=True)
assert os.WIFSTOPPED(os.waitpid(run.pid, os.WUNTRACED)[1])
time.sleep(TIMEOUT + 0.5)
run.send_signal(signal.SIGCONT)

summary = run.communicate(timeout=30)[0]
assert summary.startswith("1 finished, 0 unfinished"), open("out/unfinished.csv").read()
