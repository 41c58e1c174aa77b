#!/usr/bin/env python3
"""Plays a busy year on the built server, and prints how long its heaviest queries then take.

Thirty children each post twice a week for forty weeks, several at a time, and then greet some
newcomers and quote their replies. It fails if any of them can post out of turn, or if the teacher's
figures don't match what was sent.
"""
import http.client
import json
import os
import subprocess
import time
import uuid
from concurrent.futures import ThreadPoolExecutor

CHILDREN = 30
ROUNDS = 80
NEWCOMERS = 5
ANSWERS = 400
QUOTES = 10
LONGEST = "\N{DROMEDARY CAMEL}" * 1000
PASSWORD = "red dirt emu"


class Person:
    def __init__(self):
        self.cookie = ""

    def try_call(self, export, **arguments):
        connection = http.client.HTTPConnection("127.0.0.1", int(os.environ["PORT"]), timeout=60)
        headers = {
            "content-type": "application/json",
            "cookie": self.cookie,
            "idempotency-key": str(uuid.uuid4()),
        }
        connection.request("POST", f"/_calls/{export}", json.dumps(arguments), headers)
        response = connection.getresponse()
        body = response.read()
        connection.close()
        if cookies := response.headers.get_all("set-cookie"):
            self.cookie = "; ".join(cookie.split(";")[0] for cookie in cookies)
        return response.status, json.loads(body or "null")

    def call(self, export, **arguments):
        status, result = self.try_call(export, **arguments)
        assert status == 200, (export, status, result)
        return result


def sign_in(username):
    person = Person()
    person.call("account/sign_in", username=username, password=PASSWORD)
    return person


def enroll(teacher, name):
    code = teacher.call("people/add", name=name, station="", username=name, role="child")
    Person().call("account/choose_password", code=code, password=PASSWORD)
    return sign_in(name)


def take_turn(child):
    """Writes back until the child may post, and then posts. Returns how many replies that took."""
    replies = 0
    while True:
        turn = child.call("turns/mine")
        if isinstance(turn, str):
            if child.try_call("board/share", topic="home", text="Some news. " * 20)[0] == 200:
                return replies
            assert turn == "nobody_waiting", turn
            continue
        post_id = turn["write_back"]["posts"][0]["id"]
        child.call("turns/pick", post_id=post_id)
        child.call("replies/send", post_id=post_id, text="Good on you!")
        replies += 1


def say_gday(child):
    """Returns the name on the child's card, and the id of their g'day."""
    classmate = child.call("turns/card")["classmate"]
    sent = child.call("gdays/send", to_id=classmate["id"], text=LONGEST)
    assert child.try_call("gdays/send", to_id=classmate["id"], text="Again")[0] == 403
    assert child.call("turns/mine") == "earned"
    return classmate["name"], sent


def greet_newcomers(teacher, children):
    """Every child says g'day, and the first goes on to a long conversation."""
    names = [f"newcomer{number}" for number in reversed(range(NEWCOMERS))]
    newcomers = [enroll(teacher, name) for name in names]
    report_time(children[0], "turns/card")
    greeted = [say_gday(child) for child in children]
    assert [name for name, _ in greeted] == names * (CHILDREN // NEWCOMERS)

    conversation = greeted[0][1]
    letter = conversation
    for turn in range(ANSWERS):
        writer, reader = (children[0], newcomers[0]) if turn % 2 else (newcomers[0], children[0])
        writer.call("conversations/answer", letter_id=letter, text=LONGEST)
        letter = reader.call("mailbag/open")["letters"][0]["reply"]["id"]

    assert len(children[0].call("conversations/open", id=conversation)["letters"]) == ANSWERS + 1
    report_time(children[0], "conversations/open", id=conversation)
    report_time(children[0], "conversations/mine")


def quote_everyone(teacher, author, classmates):
    """Every classmate sends the longest reply to one post, and its author quotes each many times."""
    post_id = teacher.call("board/page", author_id=author.call("account/me")["id"], before=None)["posts"][0]["id"]
    for classmate in classmates:
        classmate.call("replies/send", post_id=post_id, text=LONGEST)

    before = teacher.call("connections/ranking"), author.call("turns/mine"), author.call("turns/card")
    for reply in author.call("replies/thread", post_id=post_id)["replies"][-len(classmates):] * QUOTES:
        author.call("replies/send", post_id=post_id, text=LONGEST, quoted_id=reply["id"])
    assert before == (teacher.call("connections/ranking"), author.call("turns/mine"), author.call("turns/card"))

    for reader, count in (author, QUOTES * len(classmates)), (classmates[0], QUOTES):
        replies = reader.call("replies/thread", post_id=post_id)["replies"]
        assert [it["quote"]["words"] for it in replies if it.get("quote")] == [LONGEST[:200] + "…"] * count

    report_time(author, "replies/thread", post_id=post_id)
    report_time(classmates[0], "mailbag/open")
    report_time(teacher, "review/page", only_hidden=False, before=None)


def report_time(person, export, **arguments):
    start = time.monotonic()
    person.call(export, **arguments)
    print(f"{export}: {(time.monotonic() - start) * 1000:.0f} ms")


def play():
    teacher = sign_in("teacher")
    children = [enroll(teacher, f"child{number}") for number in range(CHILDREN)]
    with ThreadPoolExecutor(6) as pool:
        replies = sum(sum(pool.map(take_turn, children)) for _ in range(ROUNDS))

    assert replies >= CHILDREN * (ROUNDS - 1)
    assert all(child.try_call("board/share", topic="home", text="More")[0] == 403 for child in children)
    assert sum(child["heard"] for child in teacher.call("connections/ranking")) == replies
    assert sum(link["replies"] for link in teacher.call("connections/links", is_all_time=True)) == replies

    print(f"{CHILDREN * ROUNDS} posts and {replies} replies")
    report_time(children[0], "turns/mine")
    report_time(children[0], "mailbag/open")
    report_time(teacher, "connections/ranking")

    # The answers add one, since the other side of their conversation has been counted.
    greet_newcomers(teacher, children)
    assert sum(child["heard"] for child in teacher.call("connections/ranking")) == replies + CHILDREN + 1
    quote_everyone(teacher, children[0], children[1:])


settings = {**os.environ, "ADMIN_EMAIL": "teacher", "ADMIN_PASSWORD": PASSWORD}
server = subprocess.Popen(
    [os.environ["PROGRAM"]], env=settings, stdout=subprocess.PIPE, stderr=open("server.log", "w")
)
try:
    assert server.stdout.readline().startswith(b"ready")
    play()
finally:
    server.terminate()
    server.wait()
