#!/usr/bin/env python3
"""Runs the largest catalog and claims that the limits allow through the built server, and kills it."""
import json
import os
import subprocess
import time
import urllib.error
import urllib.parse
import urllib.request

MANAGER = {"name": "mia", "password": "a long password"}
slowest = {}


class Server:
    def start(self):
        settings = {"MANAGER_NAME": MANAGER["name"], "MANAGER_PASSWORD": MANAGER["password"]}
        self.process = subprocess.Popen([os.environ["PROGRAM"]], env=os.environ | settings, stdout=subprocess.PIPE)
        assert self.process.stdout.readline(), "the server didn't start"

    def kill(self):
        self.process.kill()
        self.process.wait()

    def kill_and_restart(self):
        self.kill()
        self.start()

    def stop(self):
        self.process.terminate()
        assert self.process.wait(30) == 0, "the server didn't stop cleanly"


def call(member, route, body=None, expected=200, **parts):
    method, path = route.format(**parts).split()
    headers = {"content-type": "application/json"}
    if member:
        headers["authorization"] = "Bearer " + member["token"]
    data = None if body is None else json.dumps(body).encode()
    request = urllib.request.Request(os.environ["URL"] + path, data, headers, method=method)
    began = time.monotonic()
    try:
        reply = urllib.request.urlopen(request, timeout=60)
    except urllib.error.HTTPError as refusal:
        reply = refusal
    text = reply.read()
    slowest[route] = max(slowest.get(route, 0), time.monotonic() - began)
    assert reply.status == expected, (route, reply.status, text[:300])
    return json.loads(text)


def names(prefix, count):
    return [f"{prefix}{i}".rjust(64, "_") for i in range(count)]


PROSE, NOTE, REASON = "p" * 2000, "n" * 1000, "r" * 500
SPECIALTIES, CHOICES = names("specialty", 20), names("choice", 50)
CHAIN, TEXTS = names("chain", 49), names("text", 451)
ALL_REASONS = dict.fromkeys(SPECIALTIES, REASON)


def join(name):
    return call(None, "POST /join", MANAGER | {"name": name})


def open_claim(customer, expected=201):
    return call(customer, "POST /claims", {"kind": "flood", "description": PROSE}, expected).get("id")


def show(customer, id):
    return call(customer, "GET /claims/{id}", id=id)


def show_in_full(mia, id):
    return call(mia, "GET /manage/claims/{id}", id=id)


def hand_in(sam, id, specialty, action, report):
    call(sam, "POST /queue/{specialty}/{id}/take", specialty=specialty, id=id)
    call(sam, "POST /queue/{specialty}/{id}/" + action, report, specialty=specialty, id=id)


def finish(sam, id, specialties, used):
    for specialty in specialties:
        hand_in(sam, id, specialty, "finish", {"used": used, "finding": PROSE})


def park_on_longest_chains(sam, id, used, specialties=SPECIALTIES):
    """Each question hangs on the one before it, and each job wants different choices."""
    for specialty, choice in zip(specialties, CHOICES):
        questions = [{"fact": CHAIN[0]}]
        for parent, fact in zip(CHAIN, CHAIN[1:] + TEXTS[:1]):
            questions.append({"fact": fact, "only_if": {parent: choice}})
        hand_in(sam, id, specialty, "park", {"used": used, "questions": questions})


def answer(customer, id, facts, value):
    return call(customer, "POST /claims/{id}/answers", {"answers": dict.fromkeys(facts, value)}, id=id)


def cannot_answer(customer, id, facts):
    return call(customer, "POST /claims/{id}/answers", {"cannot_answer": dict.fromkeys(facts, NOTE)}, id=id)


def search(mia, phrase):
    ids, cursor = [], ""
    while cursor is not None:
        route = "GET /manage/claims?search={phrase}&limit=100&from={cursor}"
        page = call(mia, route, phrase=urllib.parse.quote(phrase), cursor=cursor)
        ids += [item["id"] for item in page["items"]]
        cursor = page["next"]
    return ids


def send_back_everything(sam, customer, id):
    """Every job sends back each answer but one, whose corrections reopen the jobs for more."""
    waker, facts = TEXTS[0], CHAIN + TEXTS[1:]
    cannot_answer(customer, id, facts)
    for version, first in enumerate(range(0, len(facts), 50), 1):
        answer(customer, id, [waker], str(version))
        send_back = {"version": 1, "reason": REASON}
        questions = [{"fact": fact, "send_back": send_back} for fact in facts[first:first + 50]]
        for specialty in SPECIALTIES:
            hand_in(sam, id, specialty, "park", {"used": {waker: version}, "questions": questions})
    return facts


def ask_follow_ups_before_their_question(sam, customer, id):
    """Half of a form of every fact hangs on a long chain, and on a question near its end."""
    chain, decider = CHAIN[:24], CHAIN[24]
    follow_ups, others = TEXTS[:225], TEXTS[225:] + CHAIN[25:]
    links = [{"fact": fact, "only_if": {parent: CHOICES[0]}} for parent, fact in zip(chain, chain[1:])]
    only_if = {chain[-1]: CHOICES[0], decider: CHOICES[0]}
    answer(customer, id, others[:1], "first")
    used = {others.pop(0): 1}

    # The follow-ups go out first with no condition, and their jobs are then reopened.
    facts = follow_ups + others
    for specialty, first in zip(SPECIALTIES, range(0, len(facts), 50)):
        questions = [{"fact": fact} for fact in facts[first:first + 50]]
        reopens = used if first < len(follow_ups) else {}
        hand_in(sam, id, specialty, "park", {"used": reopens, "questions": questions})
    for specialty, first in zip(SPECIALTIES[10:], range(0, len(follow_ups), 25)):
        questions = [{"fact": chain[0]}] + links + [{"fact": decider}]
        questions += [{"fact": fact, "only_if": only_if} for fact in follow_ups[first:first + 25]]
        hand_in(sam, id, specialty, "park", {"questions": questions})
    hand_in(sam, id, SPECIALTIES[-1], "park", {"questions": [{"fact": fact} for fact in others[:25]]})
    answer(customer, id, used, "second")
    finish(sam, id, SPECIALTIES[:5], {})
    return others + chain + [decider] + follow_ups


# The scenes, in the order that they run.


def fill_the_catalog(mia, sam):
    for name in CHAIN:
        call(mia, "PUT /facts/{name}", {"prompt": PROSE, "choices": CHOICES}, name=name)
    for name in TEXTS:
        call(mia, "PUT /facts/{name}", {"prompt": PROSE, "is_shared": True}, name=name)
    jobs = [{"specialty": specialty, "brief": PROSE} for specialty in SPECIALTIES]
    for name in ["flood"] + names("kind", 499):
        call(mia, "PUT /kinds/{name}", {"jobs": jobs, "waiting_limit_seconds": 3600}, name=name)
    call(mia, "PUT /specialists/{id}", {"specialties": SPECIALTIES}, id=sam["id"])
    assert len(call(sam, "GET /facts")["facts"]) == 500
    for member, job in [(mia, jobs[0]), (sam, {"specialty": SPECIALTIES[0]})]:
        assert [kind["jobs"][0] for kind in call(member, "GET /kinds")["kinds"].values()] == [job] * 500


def fill_fifty_claims(sam, ann):
    """Each claim gets 450 shared answers. The first is parked on chains, and the second is complete."""
    ids = [open_claim(ann) for _ in range(50)]
    open_claim(ann, expected=409)
    answer(ann, ids[0], TEXTS[1:], "a" * 1000)
    used = dict.fromkeys(TEXTS[1:], 1)
    park_on_longest_chains(sam, ids[0], used)
    finish(sam, ids[1], SPECIALTIES, used)
    return ids, used


def widen_a_sent_form(server, sam, ann, id, used):
    """Once the form has gone out, one job comes to need every chained fact in all cases."""
    answer(ann, id, CHAIN[-1:], CHOICES[0])
    finish(sam, id, SPECIALTIES[-2:], {CHAIN[-1]: 1})
    park_on_longest_chains(sam, id, used, SPECIALTIES[:-2])
    first = answer(ann, id, CHAIN[-1:], CHOICES[1])["form"]
    hand_in(sam, id, SPECIALTIES[-2], "park", {"questions": [{"fact": fact} for fact in CHAIN]})

    server.kill_and_restart()
    assert show(ann, id)["form"] == first
    finish(sam, id, SPECIALTIES[-1:], used)
    second = show(ann, id)["form"]
    assert (first["round"], second["round"]) == (1, 2)
    assert [question["fact"] for question in first["questions"] if not question["only_if"]] == CHAIN[:1]
    assert [question["fact"] for question in second["questions"] if not question["only_if"]] == CHAIN[:-1]


def read_fifty_claims(mia, sam, ann, parked, complete):
    form = show(ann, parked)["form"]
    assert form["round"] == 1 and len(form["questions"]) == 50
    assert show_in_full(mia, complete)["progress"] == "complete"
    assert show_in_full(mia, parked)["progress"] == "with_customer"
    assert len(call(mia, "GET /manage/claims")["items"]) == 50
    assert len(call(ann, "GET /claims")["items"]) == 50
    assert len(call(sam, "GET /queue/{specialty}", specialty=SPECIALTIES[0])["items"]) == 47


def search_fifty_claims(mia, ids):
    assert search(mia, "A" * 100) == ids

    # These nearly match at every byte of every answer.
    assert search(mia, "A" * 99 + "B") == search(mia, "A" * 50 + "B" + "A" * 49) == []


def correct_fifty_claims(ann, parked, complete):
    # The first choice rules out every job's chain but the first.
    jobs = answer(ann, parked, CHAIN, CHOICES[0])["jobs"]
    assert list(jobs.values()) == ["parked"] + ["ready"] * 19
    assert answer(ann, parked, TEXTS, "b" * 1000)["form"] is None
    assert set(show(ann, complete)["jobs"].values()) == {"ready"}


def stand_by_every_answer(server, mia, sam):
    bo = join("bo")
    id = open_claim(bo)
    facts = send_back_everything(sam, bo, id)

    server.kill_and_restart()
    for shown in [show(bo, id), show_in_full(mia, id)]:
        assert all(shown["answers"][fact]["sent_back"] == ALL_REASONS for fact in facts)
        assert [question["sent_back"] for question in shown["form"]["questions"]] == [ALL_REASONS] * 49
    stood_by = cannot_answer(bo, id, facts)
    assert stood_by["form"] is None and all(stood_by["answers"][fact]["is_confirmed"] for fact in facts)


def close_despite_every_objection(mia, sam):
    """Repeating the answers on another claim doesn't stand by them."""
    di = join("di")
    id, other = open_claim(di), open_claim(di)
    facts = send_back_everything(sam, di, id)
    cannot_answer(di, other, facts)
    answer(di, id, TEXTS[:1], "last")
    finish(sam, id, SPECIALTIES, {})
    assert call(mia, "POST /manage/claims/{id}/close", expected=409, id=id)["error"] == "sent_back"
    assert call(mia, "POST /manage/claims/{id}/close?despite_sent_back=true", id=id)["progress"] == "closed"
    answers = show(di, id)["answers"]
    assert all(answers[fact]["sent_back"] == ALL_REASONS for fact in facts)


def order_the_longest_form(mia, sam):
    cy = join("cy")
    id = open_claim(cy)
    order = ask_follow_ups_before_their_question(sam, cy, id)
    for shown in [show(cy, id), show_in_full(mia, id)]:
        assert [question["fact"] for question in shown["form"]["questions"]] == order


def main():
    server = Server()
    server.start()
    try:
        mia, sam, ann = call(None, "POST /login", MANAGER), join("sam"), join("ann")
        fill_the_catalog(mia, sam)

        ids, used = fill_fifty_claims(sam, ann)
        parked, complete, untouched = ids[:3]
        widen_a_sent_form(server, sam, ann, untouched, used)
        read_fifty_claims(mia, sam, ann, parked, complete)
        search_fifty_claims(mia, ids)
        correct_fifty_claims(ann, parked, complete)

        stand_by_every_answer(server, mia, sam)
        close_despite_every_objection(mia, sam)
        order_the_longest_form(mia, sam)
        server.stop()
    finally:
        server.kill()

    for route, seconds in slowest.items():
        print(f"{seconds:.3f} s  {route}")


if __name__ == "__main__":
    main()
