#!/usr/bin/env python3
# Checks the built server for what a simulation can't show: real sockets, a real kill, a shortage of
# files, and the largest messages in the largest room.
# The test runner sets PROGRAM and PORT.
import os
import random
import resource
import socket
import string
import subprocess
from concurrent.futures import ThreadPoolExecutor

PORT = int(os.environ["PORT"])
PEOPLE = [f"person-{number:025}" for number in range(16)]  # a full room, with the longest names
ANN, AL, BOB = PEOPLE[:3]
GUEST = "guest"
ROOMS = {
    "joint": PEOPLE,
    "side": [ANN, AL],
    "without-al": [ANN] + PEOPLE[2:],
    "outside": [BOB, GUEST],
}
MAX_FILES = 512  # so that the server has room for only about 200 connections


def token(person):
    return f"a-long-token-for-{person}"


def launch(rooms):
    with open("rooms.txt", "w") as file:
        file.write(rooms)
    tokens = ",".join(f"{person}:{token(person)}" for person in PEOPLE + [GUEST])
    return subprocess.Popen(
        [os.environ["PROGRAM"], f"--listen=127.0.0.1:{PORT}", "--rooms=rooms.txt", "--data=data"],
        env={**os.environ, "TOKENS": tokens},
        stdout=subprocess.PIPE,
        preexec_fn=lambda: resource.setrlimit(resource.RLIMIT_NOFILE, (MAX_FILES, MAX_FILES)),
    )


def start_server():
    server = launch("".join(f"{room}: {' '.join(members)}\n" for room, members in ROOMS.items()))
    assert server.stdout.readline().startswith(b"listening"), "the server didn't start"
    return server


class Client:
    def __init__(self, person):
        self.stream = socket.create_connection(("127.0.0.1", PORT), timeout=60).makefile("rwb")
        self.events = []
        assert self.request(f"HELLO {token(person)}") == f"OK {person}"

    def read_line(self):
        line = self.stream.readline().decode()
        assert line.endswith("\n"), "the server closed the connection"
        return line[:-1]

    def request(self, line):
        self.stream.write(f"{line}\n".encode())
        self.stream.flush()
        while not (reply := self.read_line()).startswith(("OK", "ERR")):
            self.events.append(reply)
        return reply


# Returns all of the person's events, which arrive before the reply to a first command.
def history(person):
    client = Client(person)
    client.request("ROOMS")
    return client.events


def letters(count):
    return "".join(random.choices(string.ascii_lowercase, k=count))


def largest_texts():
    prose = " ".join(letters(random.randint(1, 9)) for _ in range(1000))
    chinese = "".join(chr(0x4E00 + random.randrange(2000)) for _ in range(1333))
    sentences = "".join(letters(random.randint(1, 9)) + random.choice(".:") for _ in range(1000))
    return [prose[:3999] + "x", letters(4000), chinese, sentences[:3999] + "x"]


def hold_largest_messages(texts):
    al, ann = Client(AL), Client(ANN)
    for text in texts:
        assert al.request(f"SAY side {text}").startswith("OK sent")
        assert ann.request(f"SAY joint {text.upper()}").startswith("OK held")
    assert ann.request(f"SAY joint {letters(4001)}") == "ERR too_long"

    # This ligature stands for 15 letters, so the message has over 10,000 different passages.
    ligatures = "".join("\ufdfa" + chr(0x4E00 + number) for number in range(666))
    assert ann.request(f"SAY joint {ligatures}") == "ERR too_long"

    # So does this, where each letter is a sentence. It only fits in a small room.
    initials = ".".join(letters(2000))
    assert ann.request(f"SAY joint {initials}") == "ERR too_long"
    assert ann.request(f"SAY side {initials}").startswith("OK sent")


def release_largest_messages(texts):
    assert history(BOB) == []
    asks = [event.split(" ", 5) for event in history(AL) if event.startswith("ASK")]
    assert [ask[5] for ask in asks] == texts
    al = Client(AL)
    for ask in asks:
        assert al.request(f"APPROVE {ask[1]}") == "OK"
    assert [event.split(" ", 4)[4] for event in history(BOB)] == [text.upper() for text in texts]


def name_author_of_largest_messages(texts):
    al, ann = Client(AL), Client(ANN)
    for text in texts:
        assert al.request(f"SAY side {text}").startswith("OK sent")
        heard = history(AL)
        status, number = ann.request(f"SAY without-al {text}").rsplit(" ", 1)
        assert status == "OK held" and history(AL) == heard
        assert ann.request(f"REQUEST {number} {AL}") == "OK"
        assert [ask.split(" ", 5)[5] for ask in history(AL)[len(heard) :]] == [text]


def forward_largest_messages(texts):
    al = Client(AL)

    def draft_and_forward(text):
        status, number = al.request(f"SAY side {text}").rsplit(" ", 1)
        assert status == "OK sent"
        return al.request(f"FORWARD {number} joint")

    before = len(history(BOB))
    for text in texts:
        assert draft_and_forward(text).startswith("OK sent")
    assert draft_and_forward(".".join(letters(2000))) == "ERR too_long"
    received = [event.split(" ", 2)[2] for event in history(BOB)[before:]]
    assert received == [f"joint {AL} {text}" for text in texts]


# Al's message has only runs that everybody has had, in Bob's two. Ann then respaces it in a reply.
def hold_largest_sentences():
    al, ann, bob = Client(AL), Client(ANN), Client(BOB)
    for mark in ["", "."]:
        words = [letters(random.randint(3, 9)) + mark for _ in range(480)]
        text = " ".join(words)
        for part in [words[:-1], words[1:]]:
            assert bob.request(f"SAY joint {' '.join(part)}").startswith("OK sent")
        status, number = al.request(f"SAY side {text}").rsplit(" ", 1)
        assert status == "OK sent"
        assert ann.request(f"SAY joint {text}").startswith("OK held")
        assert history(AL)[-1].split(" ", 5)[5] == text.rstrip(".")

        assert ann.request(f"SAY side {text.replace(' ', '')}").startswith("OK sent")
        assert al.request(f"FORWARD {number} joint").startswith("OK sent")


def release_largest_respaced_message():
    al, ann, bob = Client(AL), Client(ANN), Client(BOB)
    original = letters(3400)
    respaced = " ".join(original[at : at + 7] for at in range(0, len(original), 7))
    assert al.request(f"SAY side {original}").startswith("OK sent")
    status, hold = ann.request(f"SAY without-al {respaced}").rsplit(" ", 1)
    assert status == "OK held"
    assert ann.request(f"REQUEST {hold} {AL}") == "OK"
    assert al.request(f"APPROVE {history(AL)[-1].split(' ')[1]}") == "OK"
    assert bob.request(f"SAY outside {respaced}").startswith("OK held")
    assert history(BOB)[-2].split(" ", 3)[3] == f"{AL} {respaced}"


# Each of 15 people marks the most secrets that they can, in a message of the largest size.
def hold_for_most_secrets():
    circle = ROOMS["without-al"]
    words = letters(129)
    terms = [words[at : at + 30] for at in range(100)]
    text = words.rjust(4000, "x")
    owners = [Client(person) for person in circle]
    numbers = []
    for owner in owners:
        status, message = owner.request(f"SAY without-al {text}").rsplit(" ", 1)
        assert status == "OK sent"
        numbers.append([owner.request(f"MARK {message} {term}").split(" ")[2] for term in terms])
        assert owner.request(f"MARK {message} xxx") == "ERR too_many"

    heard = history(AL)
    ann = owners[0]
    status, hold = ann.request(f"SAY joint {text}").rsplit(" ", 1)
    assert status == "OK held"
    assert ann.request(f"REQUEST {hold} {BOB}") == "OK"
    assert history(BOB)[-1].split(" ", 4)[4] == f"{AL} {' … '.join(terms)}"
    assert history(AL) == heard

    assert ann.request(f"WITHDRAW {hold}") == "OK"
    for owner, own in zip(owners, numbers):
        for number in own:
            assert owner.request(f"LIFT {number}") == "OK"
    assert sum(event.endswith(" lifted") for event in history(BOB)) == len(circle) * len(terms)


def talk_all_at_once():
    def talk(person):
        client = Client(person)
        for _ in range(20):
            assert client.request(f"SAY joint {letters(30)}").startswith("OK sent")

    before = len(history(BOB))
    with ThreadPoolExecutor(len(PEOPLE)) as pool:
        list(pool.map(talk, PEOPLE))
    seen = history(BOB)
    assert len(seen) == before + 20 * len(PEOPLE) and history(PEOPLE[-1]) == seen


def hoard_connections():
    hoard = []
    for _ in range(MAX_FILES):
        stream = socket.create_connection(("127.0.0.1", PORT), timeout=60).makefile("rwb")
        stream.write(f"HELLO {token(BOB)}\n".encode())
        stream.flush()
        if not stream.readline().startswith(b"OK"):
            break
        hoard.append(stream)
    assert Client(ANN).request("SAY side Are you there?").startswith("OK sent")


def main():
    random.seed(1)
    assert launch("joint: nobody\n").wait(20) == 2, "a bad rooms file wasn't refused"

    texts = largest_texts()
    server = start_server()
    try:
        hold_largest_messages(texts)
        server.kill()
        server.wait()
        server = start_server()
        release_largest_messages(texts)
        name_author_of_largest_messages(largest_texts())
        forward_largest_messages(largest_texts())
        talk_all_at_once()
        hold_largest_sentences()
        release_largest_respaced_message()
        hold_for_most_secrets()
        hoard_connections()
        server.terminate()
        assert server.wait(20) == 0, "the server didn't stop cleanly"
    finally:
        server.kill()


main()
