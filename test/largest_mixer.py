#!/usr/bin/env python3
"""Plays the largest mixers, of accounts and then of guests, on the built server, which starts with no data."""
import json
import os
import re
import subprocess
import time
from http.client import HTTPConnection

PLAYERS, COURTS, ROUNDS = 120, 24, 60


class Refused(Exception):
    pass


def wait_for(attempt):
    for _ in range(3000):
        if found := attempt():
            return found
        time.sleep(0.01)
    raise TimeoutError(open("server.log").read()[-2000:])


def connect():
    return HTTPConnection("127.0.0.1", int(os.environ["PORT"]), timeout=60)


def is_up():
    try:
        connect().request("GET", "/healthz")
        return True
    except OSError:
        return False


class Person:
    def __init__(self, name):
        self.headers = {"content-type": "application/json", "origin": os.environ["URL"]}
        self.account = {"name": name, "email": f"{name}@example.com", "password": "a-password"}
        self.call("account/join", **self.account, code=None)

    def enter_mailed_code(self):
        # With SMTP=log, the server prints each mail. Another core's line may come in the middle of one.
        mail = re.compile(re.escape(self.account["email"]) + r".*\n(?:(?!.* mail: ).*\n)*.* mail: +([\w-]+)\n")
        code = wait_for(lambda: mail.search(open("server.log").read()))[1]
        self.call("account/join", **self.account, code=code)

    def call(self, export, **arguments):
        connection = connect()
        connection.request("POST", f"/_calls/{export}", json.dumps(arguments), self.headers)
        reply = connection.getresponse()
        body = reply.read().decode()
        if reply.status != 200:
            raise Refused(body)
        if cookie := reply.getheader("set-cookie"):
            self.headers["cookie"] = cookie.split(";")[0]
        return json.loads(body)

    def refusal(self, export, **arguments):
        try:
            self.call(export, **arguments)
            return ""
        except Refused as refused:
            return str(refused)


def play():
    people = {f"p{number:03}": Person(f"p{number:03}") for number in range(PLAYERS + 1)}
    for person in people.values():
        person.enter_mailed_code()

    organizer, *players = people.values()
    details = {"title": "Largest", "venue": "", "day": "2027-03-05", "minimum_games": 4}
    mixer_id = organizer.call("mixers/host", details=details, court_count=COURTS)
    code = organizer.call("mixers/one", mixer_id=mixer_id)["code"]
    for player in players:
        player.call("roster/join", code=code, attendance="present")
    assert "is full" in organizer.refusal("roster/join", code=code, attendance="present")

    teams, slowest = set(), 0
    for number in range(1, ROUNDS + 1):
        start = time.monotonic()
        organizer.call("draws/draw", mixer_id=mixer_id, number=number)
        slowest = max(slowest, time.monotonic() - start)
        games = organizer.call("schedule/current", mixer_id=mixer_id)["latest"]["games"]
        for game in games:
            for team in game["home"], game["away"]:
                teams.add(frozenset(player["name"] for player in team))
                score = {"home": 11, "away": number % 10}
                people[team[0]["name"]].call("scores/report", id=game["id"], replacing=None, score=score)

    assert "up to 60 rounds" in organizer.refusal("draws/draw", mixer_id=mixer_id, number=ROUNDS + 1)
    assert len(teams) == 2 * COURTS * ROUNDS, "a partner was repeated"
    table = organizer.call("standings/list", mixer_id=mixer_id)
    assert [row["games"] for row in table] == [4 * COURTS * ROUNDS // PLAYERS] * PLAYERS
    print(f"The slowest draw took {slowest * 1000:.0f} ms.")
    dispute_every_score(people, organizer, mixer_id, table)
    play_with_guests(organizer, players, details)


def dispute_every_score(people, organizer, mixer_id, table):
    def games():
        return [game for drawn in organizer.call("schedule/rounds", mixer_id=mixer_id) for game in drawn["games"]]

    for game in games():
        organizer.call("scores/reopen", id=game["id"], seen=game["status"])
        reporter = people[game["away"][0]["name"]]
        reporter.call("scores/report", id=game["id"], replacing=None, score={"home": 0, "away": 11})

    assert "waiting" in organizer.refusal("mixers/set_finished", mixer_id=mixer_id, is_finished=True)
    marked = organizer.call("standings/list", mixer_id=mixer_id)
    assert sum(row["scores_to_confirm"] for row in marked) == 2 * COURTS * ROUNDS
    assert [{**row, "scores_to_confirm": 0} for row in marked] == table

    for game in games():
        organizer.call("scores/cancel_correction", id=game["id"], seen=game["status"])
    organizer.call("mixers/set_finished", mixer_id=mixer_id, is_finished=True)
    assert organizer.call("standings/list", mixer_id=mixer_id) == table


def draw_with_request(organizer, mixer_id, number):
    # The first two in line sat out the last round, so nothing can keep them apart.
    first, second = (place["person"] for place in organizer.call("forecast/next_round", mixer_id=mixer_id)["line"][:2])
    organizer.call("requests/ask", mixer_id=mixer_id, first=second["id"], second=first["id"])
    organizer.call("requests/withdraw", mixer_id=mixer_id, seen={"first": second, "second": first})
    organizer.call("requests/ask", mixer_id=mixer_id, first=first["id"], second=second["id"])
    start = time.monotonic()
    organizer.call("draws/draw", mixer_id=mixer_id, number=number)
    seconds = time.monotonic() - start
    games = organizer.call("schedule/current", mixer_id=mixer_id)["latest"]["games"]
    assert any(first in team and second in team for game in games for team in (game["home"], game["away"]))
    assert organizer.call("requests/waiting", mixer_id=mixer_id) is None
    return seconds


def remove_and_bring_back(organizer, mixer_id, pins):
    slowest = 0
    for guest_id, pin in pins.items():
        name = f"Guest {int(pin)}"
        organizer.call("roster/remove", mixer_id=mixer_id, player_id=guest_id, agreed_to="guest")
        start = time.monotonic()
        assert "A removed guest" in organizer.refusal("guests/add", mixer_id=mixer_id, name=name, pin=pin)
        removed = organizer.call("guests/removed", mixer_id=mixer_id, name=name)
        assert removed == {"id": guest_id, "name": name, "games": 4 * COURTS * ROUNDS // PLAYERS}
        organizer.call("guests/bring_back", mixer_id=mixer_id, guest_id=guest_id, pin=pin)
        slowest = max(slowest, time.monotonic() - start)
    print(f"The slowest return of a guest took {slowest * 1000:.0f} ms.")


def play_with_guests(organizer, accounts, details):
    mixer_id = organizer.call("mixers/host", details=details, court_count=COURTS)
    for number in range(PLAYERS):
        organizer.call("guests/add", mixer_id=mixer_id, name=f"Guest {number}", pin=f"{number:04}")
    assert "is full" in organizer.refusal("guests/add", mixer_id=mixer_id, name="Extra", pin="0000")
    guests = organizer.call("roster/list", mixer_id=mixer_id)["players"]
    pins = {row["id"]: row["name"].split()[1].zfill(4) for row in guests}

    slowest = 0
    for number in range(1, ROUNDS + 1):
        slowest = max(slowest, draw_with_request(organizer, mixer_id, number))
        for game in organizer.call("schedule/current", mixer_id=mixer_id)["latest"]["games"]:
            score = {"home": 11, "away": number % 10}
            home, away = ({"id": game["id"], "guest_id": team[0]["id"], "pin": pins[team[0]["id"]]}
                          for team in (game["home"], game["away"]))
            assert organizer.call("guest_scores/report", **home, replacing=None, score=score) is None
            assert organizer.call("guest_scores/confirm", **away, seen=score) is None
    print(f"The slowest draw with a request took {slowest * 1000:.0f} ms.")

    def results():
        rows = organizer.call("standings/list", mixer_id=mixer_id)
        return {row["player_id"]: {**row, "name": "", "is_guest": False} for row in rows}

    before = results()
    assert [row["games"] for row in before.values()] == [4 * COURTS * ROUNDS // PLAYERS] * PLAYERS
    remove_and_bring_back(organizer, mixer_id, pins)

    # An account needs a free place to join, so one guest gives up theirs.
    organizer.call("roster/remove", mixer_id=mixer_id, player_id=pins.popitem()[0], agreed_to="guest")
    code = organizer.call("mixers/one", mixer_id=mixer_id)["code"]
    for account, (guest_id, pin) in zip(accounts, pins.items()):
        account.call("roster/join", code=code, attendance="present")
        old_id = account.call("mixers/one", mixer_id=mixer_id)["my_id"]
        assert account.call("takeover/take_over", mixer_id=mixer_id, guest_id=guest_id, pin=pin) is None
        refusal = organizer.refusal("roster/remove", mixer_id=mixer_id, player_id=guest_id, agreed_to="guest")
        assert f"is now {account.account['name']}" in refusal
        for export, arguments in [
            ("roster/remove", {"player_id": old_id, "agreed_to": "account"}),
            ("roster/mark", {"player_id": old_id, "attendance": "resting"}),
            ("requests/ask", {"first": guest_id, "second": old_id}),
        ]:
            refusal = organizer.refusal(export, mixer_id=mixer_id, **arguments)
            assert f"{account.account['name']} has taken over Guest {int(pin)}," in refusal
        refusal = organizer.refusal("pins/set_pin", mixer_id=mixer_id, guest_id=guest_id, pin=pin)
        assert f"is now {account.account['name']}" in refusal
    assert results() == before
    assert not any(row["is_guest"] for row in organizer.call("roster/list", mixer_id=mixer_id)["players"])


with open("server.log", "w") as log:
    settings = {**os.environ, "SMTP": "log"}
    server = subprocess.Popen([os.environ["PROGRAM"]], env=settings, stdout=log, stderr=log)
try:
    wait_for(is_up)
    play()
finally:
    server.terminate()
    server.wait()
