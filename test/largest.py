#!/usr/bin/env python3
"""Runs the largest catalog and claims that the limits allow through the built server, and kills it."""
import json
import os
import subprocess
import time
import urllib.error
import urllib.parse
import urllib.request

MANAGER = {"name": "mia", "password": "a long password"}
slowest = {}


def start():
    settings = {"MANAGER_NAME": MANAGER["name"], "MANAGER_PASSWORD": MANAGER["password"]}
    server = subprocess.Popen([os.environ["PROGRAM"]], env=os.environ | settings, stdout=subprocess.PIPE)
    assert server.stdout.readline(), "the server didn't start"
    return server


def call(member, route, body=None, expected=200, **parts):
    method, path = route.format(**parts).split()
    headers = {"content-type": "application/json"}
    if member:
        headers["authorization"] = "Bearer " + member["token"]
    data = None if body is None else json.dumps(body).encode()
    request = urllib.request.Request(os.environ["URL"] + path, data, headers, method=method)
    began = time.monotonic()
    try:
        reply = urllib.request.urlopen(request, timeout=60)
    except urllib.error.HTTPError as refusal:
        reply = refusal
    text = reply.read()
    slowest[route] = max(slowest.get(route, 0), time.monotonic() - began)
    assert reply.status == expected, (route, reply.status, text[:300])
    return json.loads(text)


def names(prefix, count):
    return [f"{prefix}{i}".rjust(64, "_") for i in range(count)]


PROSE, NOTE, REASON = "p" * 2000, "n" * 1000, "r" * 500
SPECIALTIES, CHOICES = names("specialty", 20), names("choice", 50)
CHAIN, TEXTS = names("chain", 49), names("text", 451)


def set_up(mia, sam):
    for name in CHAIN:
        call(mia, "PUT /facts/{name}", {"prompt": PROSE, "choices": CHOICES}, name=name)
    for name in TEXTS:
        call(mia, "PUT /facts/{name}", {"prompt": PROSE, "is_shared": True}, name=name)
    jobs = [{"specialty": specialty, "brief": PROSE} for specialty in SPECIALTIES]
    for name in ["flood"] + names("kind", 499):
        call(mia, "PUT /kinds/{name}", {"jobs": jobs, "waiting_limit_seconds": 3600}, name=name)
    call(mia, "PUT /specialists/{id}", {"specialties": SPECIALTIES}, id=sam["id"])
    assert len(call(sam, "GET /facts")["facts"]) == 500
    for member, job in [(mia, jobs[0]), (sam, {"specialty": SPECIALTIES[0]})]:
        assert [kind["jobs"][0] for kind in call(member, "GET /kinds")["kinds"].values()] == [job] * 500


def hand_in(sam, id, specialty, action, report):
    call(sam, "POST /queue/{specialty}/{id}/take", specialty=specialty, id=id)
    call(sam, "POST /queue/{specialty}/{id}/" + action, report, specialty=specialty, id=id)


def park_on_longest_chains(sam, id, used, specialties=SPECIALTIES):
    """Each question hangs on the one before it, and each job wants different choices."""
    for specialty, choice in zip(specialties, CHOICES):
        questions = [{"fact": CHAIN[0]}]
        for parent, fact in zip(CHAIN, CHAIN[1:] + TEXTS[:1]):
            questions.append({"fact": fact, "only_if": {parent: choice}})
        hand_in(sam, id, specialty, "park", {"used": used, "questions": questions})


def answer(ann, id, facts, value):
    return call(ann, "POST /claims/{id}/answers", {"answers": dict.fromkeys(facts, value)}, id=id)


def search(mia, phrase):
    ids, cursor = [], ""
    while cursor is not None:
        route = "GET /manage/claims?search={phrase}&limit=100&from={cursor}"
        page = call(mia, route, phrase=urllib.parse.quote(phrase), cursor=cursor)
        ids += [item["id"] for item in page["items"]]
        cursor = page["next"]
    return ids


def send_back_everything(sam, bo, id):
    """Every job sends back each answer but one, whose corrections reopen the jobs for more."""
    waker, facts = TEXTS[0], CHAIN + TEXTS[1:]
    call(bo, "POST /claims/{id}/answers", {"cannot_answer": dict.fromkeys(facts, NOTE)}, id=id)
    for version, first in enumerate(range(0, len(facts), 50), 1):
        answer(bo, id, [waker], str(version))
        send_back = {"version": 1, "reason": REASON}
        questions = [{"fact": fact, "send_back": send_back} for fact in facts[first:first + 50]]
        for specialty in SPECIALTIES:
            hand_in(sam, id, specialty, "park", {"used": {waker: version}, "questions": questions})
    return facts


def ask_follow_ups_before_their_question(sam, cy, id):
    """Half of a form of every fact hangs on a long chain, and on a question near its end."""
    chain, decider = CHAIN[:24], CHAIN[24]
    follow_ups, others = TEXTS[:225], TEXTS[225:] + CHAIN[25:]
    links = [{"fact": fact, "only_if": {parent: CHOICES[0]}} for parent, fact in zip(chain, chain[1:])]
    only_if = {chain[-1]: CHOICES[0], decider: CHOICES[0]}
    answer(cy, id, others[:1], "first")
    used = {others.pop(0): 1}

    # The follow-ups go out first with no condition, and their jobs are then reopened.
    facts = follow_ups + others
    for specialty, first in zip(SPECIALTIES, range(0, len(facts), 50)):
        questions = [{"fact": fact} for fact in facts[first:first + 50]]
        reopens = used if first < len(follow_ups) else {}
        hand_in(sam, id, specialty, "park", {"used": reopens, "questions": questions})
    for specialty, first in zip(SPECIALTIES[10:], range(0, len(follow_ups), 25)):
        questions = [{"fact": chain[0]}] + links + [{"fact": decider}]
        questions += [{"fact": fact, "only_if": only_if} for fact in follow_ups[first:first + 25]]
        hand_in(sam, id, specialty, "park", {"questions": questions})
    hand_in(sam, id, SPECIALTIES[-1], "park", {"questions": [{"fact": fact} for fact in others[:25]]})
    answer(cy, id, used, "second")
    for specialty in SPECIALTIES[:5]:
        hand_in(sam, id, specialty, "finish", {"used": {}, "finding": PROSE})
    return others + chain + [decider] + follow_ups


server = start()
try:
    mia = call(None, "POST /login", MANAGER)
    sam, ann = (call(None, "POST /join", MANAGER | {"name": name}) for name in ["sam", "ann"])
    set_up(mia, sam)
    new_claim = {"kind": "flood", "description": PROSE}
    ids = [call(ann, "POST /claims", new_claim, 201)["id"] for _ in range(50)]
    call(ann, "POST /claims", new_claim, 409)

    # These go into all 50 claims.
    answer(ann, ids[0], TEXTS[1:], "a" * 1000)
    used = dict.fromkeys(TEXTS[1:], 1)
    park_on_longest_chains(sam, ids[0], used)
    for specialty in SPECIALTIES:
        hand_in(sam, ids[1], specialty, "finish", {"used": used, "finding": PROSE})

    # Once this claim's form has gone out, one job comes to need every chained fact in all cases.
    answer(ann, ids[2], CHAIN[-1:], CHOICES[0])
    for specialty in SPECIALTIES[-2:]:
        hand_in(sam, ids[2], specialty, "finish", {"used": {CHAIN[-1]: 1}, "finding": PROSE})
    park_on_longest_chains(sam, ids[2], used, SPECIALTIES[:-2])
    sent = answer(ann, ids[2], CHAIN[-1:], CHOICES[1])["form"]
    hand_in(sam, ids[2], SPECIALTIES[-2], "park", {"questions": [{"fact": fact} for fact in CHAIN]})

    server.kill()
    server.wait()
    server = start()
    assert call(ann, "GET /claims/{id}", id=ids[2])["form"] == sent
    hand_in(sam, ids[2], SPECIALTIES[-1], "finish", {"used": used, "finding": PROSE})
    form = call(ann, "GET /claims/{id}", id=ids[2])["form"]
    assert (sent["round"], form["round"]) == (1, 2)
    assert [question["fact"] for question in sent["questions"] if not question["only_if"]] == CHAIN[:1]
    assert [question["fact"] for question in form["questions"] if not question["only_if"]] == CHAIN[:-1]

    form = call(ann, "GET /claims/{id}", id=ids[0])["form"]
    assert form["round"] == 1 and len(form["questions"]) == 50
    assert call(mia, "GET /manage/claims/{id}", id=ids[1])["progress"] == "complete"
    assert call(mia, "GET /manage/claims/{id}", id=ids[0])["progress"] == "with_customer"
    assert len(call(mia, "GET /manage/claims")["items"]) == 50
    assert len(call(ann, "GET /claims")["items"]) == 50
    assert len(call(sam, "GET /queue/{specialty}", specialty=SPECIALTIES[0])["items"]) == 47

    # The last two of these nearly match at every byte of every answer.
    assert search(mia, "A" * 100) == ids
    assert search(mia, "A" * 99 + "B") == search(mia, "A" * 50 + "B" + "A" * 49) == []

    # The first choice rules out every job's chain but the first.
    jobs = answer(ann, ids[0], CHAIN, CHOICES[0])["jobs"]
    assert list(jobs.values()) == ["parked"] + ["ready"] * 19
    assert answer(ann, ids[0], TEXTS, "b" * 1000)["form"] is None
    assert set(call(ann, "GET /claims/{id}", id=ids[1])["jobs"].values()) == {"ready"}

    bo = call(None, "POST /join", MANAGER | {"name": "bo"})
    id = call(bo, "POST /claims", new_claim, 201)["id"]
    facts = send_back_everything(sam, bo, id)
    server.kill()
    server.wait()
    server = start()
    reasons = dict.fromkeys(SPECIALTIES, REASON)
    for shown in [call(bo, "GET /claims/{id}", id=id), call(mia, "GET /manage/claims/{id}", id=id)]:
        assert all(shown["answers"][fact]["sent_back"] == reasons for fact in facts)
        assert [question["sent_back"] for question in shown["form"]["questions"]] == [reasons] * 49
    shown = call(bo, "POST /claims/{id}/answers", {"cannot_answer": dict.fromkeys(facts, NOTE)}, id=id)
    assert shown["form"] is None and all(shown["answers"][fact]["is_confirmed"] for fact in facts)

    di = call(None, "POST /join", MANAGER | {"name": "di"})
    id, other = (call(di, "POST /claims", new_claim, 201)["id"] for _ in range(2))
    facts = send_back_everything(sam, di, id)
    call(di, "POST /claims/{id}/answers", {"cannot_answer": dict.fromkeys(facts, NOTE)}, id=other)
    answer(di, id, TEXTS[:1], "last")
    for specialty in SPECIALTIES:
        hand_in(sam, id, specialty, "finish", {"used": {}, "finding": PROSE})
    assert call(mia, "POST /manage/claims/{id}/close", expected=409, id=id)["error"] == "sent_back"
    assert call(mia, "POST /manage/claims/{id}/close?despite_sent_back=true", id=id)["progress"] == "closed"
    shown = call(di, "GET /claims/{id}", id=id)
    assert all(shown["answers"][fact]["sent_back"] == reasons for fact in facts)

    cy = call(None, "POST /join", MANAGER | {"name": "cy"})
    id = call(cy, "POST /claims", new_claim, 201)["id"]
    order = ask_follow_ups_before_their_question(sam, cy, id)
    for shown in [call(cy, "GET /claims/{id}", id=id), call(mia, "GET /manage/claims/{id}", id=id)]:
        assert [question["fact"] for question in shown["form"]["questions"]] == order

    server.terminate()
    assert server.wait(30) == 0, "the server didn't stop cleanly"
finally:
    server.kill()

for route, seconds in slowest.items():
    print(f"{seconds:.3f} s  {route}")
