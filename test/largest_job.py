#!/usr/bin/env python3
"""Runs the largest job through the built server, with a class that answers it all at once."""
import json
import os
import queue
import re
import subprocess
import threading
import time
import urllib.error
import urllib.request
import uuid
from concurrent.futures import ThreadPoolExecutor
from itertools import combinations, product

STEPS, REQUIREMENTS, ATTEMPTS, CLASS_SIZE, SEARCHED_JOBS = 60, 300, 200, 30, 36
URL, PASSWORD = os.environ["URL"], "a-long-password"
log_lines = queue.Queue()


class Person:
    def __init__(self):
        self.cookie = ""

    def call(self, export, **arguments):
        headers = {
            "Content-Type": "application/json",
            "Idempotency-Key": str(uuid.uuid4()),
            "Origin": URL,
            "Cookie": self.cookie,
        }
        request = urllib.request.Request(f"{URL}/_calls/{export}", json.dumps(arguments).encode(), headers)
        with urllib.request.urlopen(request, timeout=60) as reply:
            if cookies := reply.headers.get_all("Set-Cookie"):
                self.cookie = "; ".join(cookie.split(";")[0] for cookie in cookies)
            return json.loads(reply.read() or "null")

    def timed(self, export, **arguments):
        start = time.monotonic()
        result = self.call(export, **arguments)
        print(f"{export}: {time.monotonic() - start:.2f} s, {len(json.dumps(result)) // 1000} KB")
        return result


def start_server():
    settings = {"ADMIN_EMAIL": "ines@example.com", "ADMIN_PASSWORD": PASSWORD, "SMTP": "log"}
    server = subprocess.Popen(
        [os.environ["PROGRAM"]],
        env=os.environ | settings,
        stdout=subprocess.PIPE,
        stderr=subprocess.STDOUT,
        text=True,
    )
    threading.Thread(target=lambda: [log_lines.put(line) for line in server.stdout], daemon=True).start()
    return server


def logged(pattern):
    while not (found := re.search(pattern, log_lines.get(timeout=60))):
        pass
    return found


def write_job(ines, class_id):
    job = ines.call("jobs/add", class_id=class_id, details={"title": "Overhaul", "briefing": ""})
    texts = [f"Step {n} ".ljust(200, "x") for n in range(STEPS)]
    blank_lines = "\n\u200e \u00ad" * 500 + "\n"
    ines.timed("drafts/add_steps", id=job, lines=blank_lines.join(f"4.{n}\u00a0{text}" for n, text in enumerate(texts)))
    steps = ines.call("drafts/get", id=job)["steps"]
    assert [step["text"] for step in steps] == texts
    for step in steps:
        words = {"text": step["text"], "reason": None}
        change = {"was": words, "now": words | {"reason": "é" * 500}}
        ines.call("drafts/reword_step", id=job, step_id=step["id"], change=change)
    ids = [step["id"] for step in steps]
    pairs = [(ids[at], ids[at + gap]) for gap in range(1, STEPS) for at in range(STEPS - gap)]
    requirements = [{"earlier": a, "later": b, "reason": "é" * 500} for a, b in pairs]
    for requirement in requirements[:REQUIREMENTS]:
        ines.call("drafts/add_requirement", id=job, requirement=requirement)
    try:
        ines.call("drafts/add_requirement", id=job, requirement=requirements[REQUIREMENTS])
        raise AssertionError("one requirement too many was saved")
    except urllib.error.HTTPError as refusal:
        assert b"up to 300 requirements" in refusal.read()
    ines.timed("publishing/publish", id=job, seen=ines.call("drafts/get", id=job))
    return job, ids


def write_hourglass(ines, class_id):
    """A full job whose middle step keeps the most pairs in order that one step can."""
    job = ines.call("jobs/add", class_id=class_id, details={"title": "Hourglass", "briefing": ""})
    ines.call("drafts/add_steps", id=job, lines="\n".join(f"Step {n} ".ljust(200, "x") for n in range(STEPS)))
    steps = ines.call("drafts/get", id=job)["steps"]
    ids, half = [step["id"] for step in steps], STEPS // 2
    earlier, middle, later = ids[:half], ids[half], ids[half + 1 :]
    pairs = [(a, middle) for a in earlier] + [(middle, b) for b in later] + list(combinations(later, 2))
    for a, b in pairs[:REQUIREMENTS]:
        ines.call("drafts/add_requirement", id=job, requirement={"earlier": a, "later": b, "reason": "é" * 500})
    return job, earlier, steps[half], later


def skip_busiest_step(ines, class_id, apprentice):
    """Reverses every pair across the gap, in all of an apprentice's attempts."""
    job, earlier, _, later = write_hourglass(ines, class_id)
    ines.call("publishing/publish", id=job, seen=ines.call("drafts/get", id=job))
    apprentice.call("enrollment/join", code=ines.call("classes/detail", id=class_id)["code"])
    for _ in range(ATTEMPTS):
        apprentice.call("practice/submit", id=job, version=1, answer=later[::-1] + earlier)

    # The requirements that don't involve the middle step are all reversed.
    faults = 1 + len(earlier) * len(later) + REQUIREMENTS - (STEPS - 1)
    sheet = apprentice.timed("practice/worksheet", id=job)
    assert [it["fault_count"] for it in sheet["attempts"]] == [faults] * ATTEMPTS
    results = ines.timed("results/overview", id=job)
    assert sum(it["skipped"] for it in results["mistakes"]["broken"]) == len(later) * ATTEMPTS
    history = ines.timed("results/history", id=job, apprentice_id=results["standings"][0]["id"])
    assert history["attempts"] == sheet["attempts"]


def search_full_jobs(ines, class_id, passer, trier):
    """Dozens of full jobs whose reasons all differ, with every attempt used and little earned."""
    job = ines.call("jobs/add", class_id=class_id, details={"title": "Full", "briefing": "é " * 1000})
    ines.call("drafts/add_steps", id=job, lines="\n".join(f"Step {n} ".ljust(200, "é") for n in range(STEPS)))
    steps = ines.call("drafts/get", id=job)["steps"]
    ids = [step["id"] for step in steps]
    reasons = ["“É” é " * 82 + f"why {n:04}" for n in range(STEPS + REQUIREMENTS)]
    for step, reason in zip(steps, reasons):
        words = {"text": step["text"], "reason": None}
        change = {"was": words, "now": words | {"reason": reason}}
        ines.call("drafts/reword_step", id=job, step_id=step["id"], change=change)
    pairs = [(ids[at], ids[at + gap]) for gap in range(1, STEPS) for at in range(STEPS - gap)]
    for (a, b), reason in zip(pairs, reasons[STEPS:]):
        ines.call("drafts/add_requirement", id=job, requirement={"earlier": a, "later": b, "reason": reason})
    for apprentice in passer, trier:
        apprentice.call("enrollment/join", code=ines.call("classes/detail", id=class_id)["code"])

    def answer(copy):
        ines.call("publishing/publish", id=copy, seen=ines.call("drafts/get", id=copy))
        passer.call("practice/submit", id=copy, version=1, answer=ids)
        for _ in range(ATTEMPTS):
            trier.call("practice/submit", id=copy, version=1, answer=ids[:-1])

    copies = [ines.call("jobs/copy_to", id=job, class_id=class_id) for _ in range(SEARCHED_JOBS)]
    with ThreadPoolExecutor(8) as pool:
        list(pool.map(answer, copies))

    def quotes(apprentice, typed):
        return [it["quotes"] for it in apprentice.timed("search/jobs", typed=typed)["found"]]

    longest = ('"é" É ' * 17)[:100]
    assert quotes(passer, longest) == [{"shown": reasons[:3], "more_count": len(reasons) - 3}] * SEARCHED_JOBS
    assert quotes(trier, longest) == [{"shown": [reasons[STEPS - 1]], "more_count": 0}] * SEARCHED_JOBS
    assert quotes(passer, longest[:99] + "x") == []


def remove_busiest_step(ines, class_id):
    """Frees all of those pairs, and puts a tempting step in its place."""
    job, earlier, middle, later = write_hourglass(ines, class_id)
    ines.timed("drafts/remove_step", id=job, seen=middle, named=list(product(earlier, later)))
    words = {"text": f"Step 12: {'é' * 200} ", "reason": "é" * 500}
    ines.timed("drafts/add_false_step", id=job, words=words)
    draft = ines.call("drafts/get", id=job)
    assert [step["id"] for step in draft["steps"]] == earlier + later
    assert [step["text"] for step in draft["false_steps"]] == ["é" * 200]


def enroll(ines, code, number):
    email, apprentice = f"apprentice{number}@example.com", Person()
    ines.call("people/invite", name=f"Apprentice {number}", email=email, role="apprentice")
    apprentice.call("reset/set_password", code=logged(r"/reset#([\w-]+)")[1], password=PASSWORD)
    apprentice.call("account/sign_in", email=email, password=PASSWORD)
    apprentice.call("enrollment/join", code=code)
    return apprentice


def run():
    logged("^ready")
    ines = Person()
    ines.call("account/sign_in", email="ines@example.com", password=PASSWORD)
    class_id = ines.call("classes/add", name="Year 4")
    remove_busiest_step(ines, ines.call("classes/add", name="Year 3"))
    job, ids = write_job(ines, class_id)
    code = ines.call("classes/detail", id=class_id)["code"]
    apprentices = [enroll(ines, code, number) for number in range(CLASS_SIZE)]

    # Everyone breaks every requirement before they pass, and the first uses all of their attempts.
    def answer(apprentice):
        failures = ATTEMPTS - 1 if apprentice is apprentices[0] else 9
        for order in [ids[::-1]] * failures + [ids]:
            apprentice.call("practice/submit", id=job, version=1, answer=order)
        return failures

    with ThreadPoolExecutor(8) as pool:
        failures = sum(pool.map(answer, apprentices))

    sheet = apprentices[0].timed("practice/worksheet", id=job)
    assert [it["fault_count"] for it in sheet["attempts"]] == [0] + [REQUIREMENTS] * (ATTEMPTS - 1)
    assert len(json.dumps(sheet)) < 2_000_000, "a worksheet should have only one attempt's reasons"
    assert ines.timed("jobs/list", class_id=class_id)[0]["passed_count"] == CLASS_SIZE
    broken = ines.timed("results/overview", id=job)["mistakes"]["broken"]
    expected = {"times": failures, "apprentices": CLASS_SIZE}
    assert [it["frequency"] for it in broken] == [expected] * REQUIREMENTS
    skip_busiest_step(ines, ines.call("classes/add", name="Year 2"), apprentices[0])
    search_full_jobs(ines, ines.call("classes/add", name="Year 1"), apprentices[1], apprentices[2])


server = start_server()
try:
    run()
finally:
    server.terminate()
    server.wait()
