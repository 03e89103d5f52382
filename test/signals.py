#!/usr/bin/env python3
# Interrupts and kills the built program, $PROGRAM, and checks its spending by the helper's own log.
import json, os, signal, subprocess, sys, time

HELPER = """
import json, os, sys, time
log = os.open("asked", os.O_WRONLY | os.O_APPEND | os.O_CREAT)
for line in sys.stdin:
    question = json.loads(line)
    os.write(log, f"{question['fields']['domain']} {os.getpid()}\\n".encode())
    while os.path.exists("hold"):
        time.sleep(0.01)
    print(json.dumps({"id": question["id"], "fields": {"size": 1}}), flush=True)
"""
COPIES = 4

with open("helpers.json", "w") as file:
    helper = dict(name="firms", command=[sys.executable, "-c", HELPER], requires=["domain"],
                  supplies=["size"], cents=3, copies=COPIES)
    json.dump(dict(wanted=["size"], helpers=[helper]), file)
with open("leads.csv", "w") as file:
    file.write("domain\n" + "".join(f"d{n}\n" for n in range(100)))
open("asked", "w").close()

command = [os.environ["PROGRAM"], "leads.csv", "--helpers", "helpers.json", "--budget", "150", "--out", "out"]


def asked():
    return [line.split() for line in open("asked")]


def finished():
    return len(open("out/finished.csv").readlines()) - 1


def wait_for(condition):
    deadline = time.monotonic() + 30
    while not condition():
        assert time.monotonic() < deadline, "timed out"
        time.sleep(0.01)


def start_and_hold(**options):
    """Starts a run, and returns once every copy of the helper is holding a question."""
    open("hold", "w").close()
    before = len(asked())
    run = subprocess.Popen(command, stdout=subprocess.PIPE, stderr=subprocess.PIPE, text=True, **options)
    wait_for(lambda: len(asked()) == before + COPIES)
    return run


# Ctrl-C goes to the whole process group, but the helpers still get to answer.
run = start_and_hold(start_new_session=True)
second = subprocess.run(command, capture_output=True, text=True)
assert second.returncode == 2 and "another run" in second.stderr, second
os.killpg(run.pid, signal.SIGINT)
assert "waiting for the answers" in run.stderr.readline()
os.remove("hold")
assert run.wait(30) == -signal.SIGINT
assert run.stdout.readline() == f"{COPIES} finished, {100 - COPIES} unfinished\n"

# In a pipeline, Ctrl-C also ends whatever was reading the output.
run = start_and_hold()
run.stdout.close()
run.stderr.close()
run.send_signal(signal.SIGINT)
time.sleep(1)
os.remove("hold")
assert run.wait(30) < 0 and finished() == 2 * COPIES, (run.returncode, finished())

# A kill takes the helpers with it. Their questions stay charged, and aren't asked again.
run = start_and_hold()
run.kill()
run.wait(30)
wait_for(lambda: not any(os.path.exists(f"/proc/{pid}") for _, pid in asked()[-COPIES:]))
os.remove("hold")

last = subprocess.run(command, capture_output=True, text=True, check=True)
assert last.stdout == "46 finished, 54 unfinished\n150c of 150c spent on 50 questions\n", last.stdout
assert len(asked()) == len({domain for domain, _ in asked()}) == 50
