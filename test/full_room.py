#!/usr/bin/env python3
"""Runs the largest quiz that the limits allow over real sockets, and then kills the server."""
import os
import socket
import time

from harness import FOLDER, TOKEN, Client, running_server

TEAMS = 200
QUESTIONS = 200
ANSWER_SIZE = 200
LINE_SIZE = 4096
LONG_WORD = "a" * (ANSWER_SIZE - 3)


def sign_in(line):
    client = Client([(socket.IPPROTO_TCP, socket.TCP_NODELAY, 1)])
    client.run(line)
    return client


def team_name(team):
    return f"Team {team:03}".ljust(100, "!")


def long_answer(team):
    return f"guess{team:03}".ljust(ANSWER_SIZE, "x")


def near_miss(team):
    """Is two slips from each spelling of the second question, and both are in its short word."""
    letters = "bcdefghjkmnopqr"
    return f"{LONG_WORD} {letters[team // 15]}{letters[team % 15]}"


def timed(label, work):
    start = time.monotonic()
    result = work()
    print(f"{label}: {time.monotonic() - start:.3f} s")
    return result


def register_teams(host):
    codes = []
    for team in range(TEAMS):
        host.run(f"TEAM {team_name(team)}")
        codes.append(host.read("TEAM ").split()[1])
    host.run("TEAM One too many", "ERR too_many_teams")
    return codes


def ask_and_answer(host, phones, number, spellings, answer=long_answer):
    """Asks the longest question that fits, to which every team gives a different wrong answer."""
    solution = "".join(f"|{spelling}" for spelling in spellings)
    host.run("ASK word 600 1000 Why".ljust(LINE_SIZE - len(solution), "?") + solution)
    for team, phone in enumerate(phones):
        phone.run(f"DRAFT {number} {answer(team)}")


def answer_in_groups(host, phones, number, answers):
    """The last team writes first, so the groups aren't in the order of their teams."""
    for team in reversed(range(TEAMS)):
        phones[team].run(f"DRAFT {number} {answers[team % len(answers)]}")
    host.run(f"CLOSE {number}")


def send_bursts(phones, number):
    """Every team sends 4,096 bytes of drafts. They're one change, so only the last is mirrored."""
    answers = [f"{index:07}" for index in range(LINE_SIZE // 16)]
    burst = "".join(f"DRAFT {number} {answer}\n" for answer in answers).encode()
    assert len(burst) == LINE_SIZE
    for phone in phones:
        phone.socket.sendall(burst)
    for phone in phones:
        lines = phone.read_until(f"DRAFT {number} Captain | {answers[-1]}")
        assert lines[-len(answers) - 1 : -1] == ["OK"] * len(answers)


def run_largest_quiz():
    host = sign_in(f"HOST {TOKEN}")
    codes = register_teams(host)
    phones = [sign_in(f"JOIN {code} Captain") for code in codes]

    # The first two questions are the slowest there are to mark.
    ask_and_answer(host, phones, 1, [letter * ANSWER_SIZE for letter in "abcdefghij"])
    timed("a burst from every team", lambda: send_bursts(phones, 1))
    for team, phone in enumerate(phones):
        phone.run(f"DRAFT 1 {long_answer(team)}")
    timed("closing on wrong answers", lambda: host.run("CLOSE 1"))
    ask_and_answer(host, phones, 2, [f"{LONG_WORD} z{end}" for end in "bcdefghjkm"], near_miss)
    timed("closing on near misses", lambda: host.run("CLOSE 2"))
    host.run("ASK number 600 1 How many? | 1000")
    answer_in_groups(host, phones, 3, ["12", "12.0", "a dozen", "A DOZEN", "13"])
    host.run("ASK order 600 1 Sort | one | two | three | ABC")
    answer_in_groups(host, phones, 4, ["CBA", "c, b, a", "AB", "bac"])
    host.run("REJECT 3 a dozen")
    for number in range(5, QUESTIONS):
        ask_and_answer(host, phones, number, ["because"])
        host.run(f"CLOSE {number}")

    # The real clock closes the last one.
    host.run("ASK number 1 1 How many? | 3")
    for phone in phones:
        phone.read_until(f"CLOSED {QUESTIONS} ")
    host.run("ASK word 1 1 One too many? | yes", "ERR too_many_questions")

    def rule_late():
        host.run(f"ACCEPT 1 {long_answer(7)}")
        for phone in phones:
            lines = phone.read_until(f"STANDING 2 0 0 0 {team_name(TEAMS - 1)}")
            assert f"STANDING 1 1000 0 0 {team_name(7)}" in lines

    timed("a late ruling reaching every phone", rule_late)

    def correct(number, spellings):
        solution = " | ".join(spellings)
        host.run(f"CORRECT {number} {solution}")
        for phone in phones:
            assert phone.read(f"CLOSED {number} ") == f"CLOSED {number} {solution}"

    # The first two are as slow to mark as their closings were, and change no mark.
    far = [letter * ANSWER_SIZE for letter in "klmnopqrtw"]
    timed("correcting on wrong answers", lambda: correct(1, far))
    near = [f"{LONG_WORD} y{end}" for end in "bcdefghjkm"]
    timed("correcting on near misses", lambda: correct(2, near))
    given = [long_answer(team) for team in range(10)]
    timed("correcting to ten teams' answers", lambda: correct(5, given))

    history = timed("the host catching up", lambda: sign_in(f"HOST {TOKEN}").read_until("STANDING "))
    assert sum(line.startswith("GROUP ") for line in history) == TEAMS * (QUESTIONS - 3) + 3 + 3
    assert sum(line.startswith("GROUP 2 doubtful 1 ") for line in history) == TEAMS
    assert sum(line.startswith("GROUP 5 right 1 ") for line in history) == 10
    assert f"GROUP 1 accepted 1 {long_answer(7)}" in history

    # Every team's second phone connects before any of them reads the whole night's history.
    latecomers = timed("200 phones joining", lambda: [sign_in(f"JOIN {code} Late") for code in codes])
    for phone in latecomers:
        marks = [line for line in phone.read_until("STANDING ") if line.startswith("MARK ")]
        assert len(marks) == QUESTIONS - 1
    return codes


def sign_in_lines(first_line):
    client = sign_in(first_line)
    return [line for _ in range(TEAMS) for line in client.read_until("STANDING ")]


def all_sign_in_lines(codes):
    sign_ins = [f"HOST {TOKEN}"] + [f"JOIN {code} Again" for code in codes]
    return [sign_in_lines(line) for line in sign_ins]


def saved_files():
    return [entry.path for entry in os.scandir(FOLDER) if entry.stat().st_size > 0]


def is_private(path):
    return os.stat(path).st_mode & 0o077 == 0


with running_server():
    team_codes = run_largest_quiz()
    before = all_sign_in_lines(team_codes)
assert all(is_private(path) for path in [FOLDER] + saved_files())

# A copy to another laptop may leave the files like this.
for path in saved_files():
    os.chmod(path, 0o644)

restart_began = time.monotonic()
with running_server() as restarted:
    print(f"restarting: {time.monotonic() - restart_began:.3f} s")
    assert all(is_private(path) for path in saved_files())
    assert all_sign_in_lines(team_codes) == before, "the restart changed what someone is sent"
    restarted.terminate()
    assert restarted.wait(10) == 0, "the server didn't stop cleanly"
