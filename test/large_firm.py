#!/usr/bin/env python3
"""Runs the built server with a large firm, in which every level hangs from one long chain.

It checks the levels and the deliveries at that size, through a deleted invitation, an ended appointment and a
restart, and prints how long the heaviest calls take.
"""
import datetime
import http.client
import json
import os
import re
import subprocess
import time

SAILORS = 100
CREW_SIZE = 6
ROUNDS = 4  # of passages and references, by everyone
DELIVERIES = 320  # enough that an appointment's preview is over the usual limit on a request
PLACES = 8
UP_TO_DATE = 1_000_000  # the revision of a screen that has seen every decision
PORT = int(os.environ["PORT"])
PASSWORD = "a-long-password"
SETTINGS = {"ADMIN_EMAIL": "manager@example.com", "ADMIN_PASSWORD": PASSWORD, "SMTP": "log"}


def until(what, attempt):
    deadline = time.monotonic() + 60
    while time.monotonic() < deadline:
        if result := attempt():
            return result
        time.sleep(0.05)
    raise TimeoutError(what)


def is_serving():
    try:
        connection = http.client.HTTPConnection("127.0.0.1", PORT)
        connection.request("GET", "/healthz")
        return connection.getresponse().status == 200
    except OSError:
        return False


def serve(work):
    with open("server.log", "a") as log:
        server = subprocess.Popen([os.environ["PROGRAM"]], env=os.environ | SETTINGS, stdout=log, stderr=log)
    try:
        until("the server didn't start", is_serving)
        return work()
    finally:
        server.kill()
        server.wait()


class Client:
    cookie = ""

    def call(self, export, **arguments):
        connection = http.client.HTTPConnection("127.0.0.1", PORT)
        headers = {"content-type": "application/json", "cookie": self.cookie, "origin": os.environ["URL"]}
        connection.request("POST", f"/_calls/{export}", json.dumps(arguments), headers)
        reply = connection.getresponse()
        body = reply.read()
        assert reply.status == 200, (export, reply.status, body)
        self.cookie = reply.getheader("set-cookie", self.cookie).split(";")[0]
        return json.loads(body)

    def timed(self, export, **arguments):
        start = time.monotonic()
        result = self.call(export, **arguments)
        print(f"{export}: {1000 * (time.monotonic() - start):.0f} ms")
        return result


def signed_in(name):
    client = Client()
    client.call("account/sign_in", email=f"{name}@example.com", password=PASSWORD)
    client.id = client.call("account/me")["id"]
    return client


def mailed_codes():
    with open("server.log") as log:
        return re.findall(r"/reset#([\w-]+)", log.read())


def invite_everyone(manager):
    names = [f"sailor{number}" for number in range(SAILORS)]
    for name in names:
        manager.call("people/invite", seen=UP_TO_DATE, name=name, email=f"{name}@example.com", role="sailor")
    until("the invitations weren't mailed", lambda: len(mailed_codes()) == SAILORS)
    for code in mailed_codes():
        Client().call("reset/set_password", code=code, password=PASSWORD)
    return [signed_in(name) for name in names]


def sail(crew, day):
    """The last of the crew gets a reference from each of the others."""
    date = str(datetime.date(2020, 1, 1) + datetime.timedelta(day))
    voyage = dict(yacht="Petrel", origin="Durban", destination="Maputo", departed=date, arrived=date, miles=300)
    passage = crew[0].call("passages/log", seen=UP_TO_DATE, voyage=voyage, shipmates=[it.id for it in crew])
    for shipmate in crew[1:]:
        shipmate.call("passages/confirm", id=passage, seen=voyage, seen_crew=UP_TO_DATE)
    words = {"remarks": "r" * 1000, "advice": "a" * 1000}
    for writer in reversed(crew[:-1]):
        occasion = dict(passage_id=passage, sailor_id=crew[-1].id, seen=UP_TO_DATE)
        writer.call("references/write", **occasion, words=words, level="ocean_skipper")
    return crew[0], passage


def appoint(manager, sailor, level):
    decision = manager.timed("appointments/decision", sailor_id=sailor.id)
    manager.timed("appointments/set", seen=decision, level=level)


def ocean_skippers(client):
    return sum(row.get("level") == "ocean_skipper" for row in client.timed("crew/list"))


def delete_a_busy_invitee(manager, passages):
    invitee = Client()
    invitee.id = manager.call("people/invite", seen=UP_TO_DATE, name="Ann Smit", email="ann@exampel.com", role="sailor")
    for logger, passage in passages:
        logger.call("passages/add_shipmate", id=passage, seen=UP_TO_DATE, sailor_id=invitee.id)
    for level in ["ocean_skipper", None]:
        appoint(manager, invitee, level)
    manager.timed("people/withdraw", id=invitee.id, seen=UP_TO_DATE)
    for _, passage in passages:
        assert all(it["is_confirmed"] for it in manager.call("passage_views/one", id=passage)["crew"])


def crew_a_delivery(manager, crew, number):
    """Deliveries are a day apart, and every place needs an ocean skipper."""
    send = Client.timed if number == DELIVERIES - 1 else Client.call
    date = str(datetime.date.today() + datetime.timedelta(2 + number))
    voyage = dict(yacht="y" * 60, origin="o" * 60, destination="d" * 60, departed=date, arrived=date, miles=30_000)
    delivery = send(manager, "deliveries/plan", plan=dict(voyage=voyage, places=["ocean_skipper"] * PLACES))
    places = places_on(manager, delivery)
    assert len(send(manager, "crewing/eligible", id=delivery, place_id=places[0]["id"])) == SAILORS
    for sailor, place in zip(crew, places):
        send(manager, "crewing/offer", id=delivery, seen=place, sailor_id=sailor.id)
    for sailor, place in zip(crew, places_on(manager, delivery)):
        send(sailor, "crewing/accept", id=delivery, seen=dict(voyage=voyage, revision=0, place=place))
    return delivery, voyage


def places_on(client, delivery):
    return [it["place"] for it in client.call("delivery_views/one", id=delivery)["places"]]


def standings(client):
    return [row["standing"] for row in client.timed("delivery_views/list")]


def cancel_and_restore(manager, delivery):
    manager.timed("deliveries/cancel", id=delivery, seen=0)
    manager.timed("deliveries/restore", id=delivery, seen=0)


def change_and_log(manager, skipper, delivery, planned):
    longer = planned | {"arrived": str(datetime.date.fromisoformat(planned["arrived"]) + datetime.timedelta(366))}
    manager.timed("deliveries/change", id=delivery, seen=0, change=dict(was=planned, now=longer))
    sailed = planned | {"departed": "2019-01-01", "arrived": "2019-01-01"}
    skipper.timed("arrivals/log", id=delivery, seen=1, change=dict(was=longer, now=sailed))
    passage = manager.timed("delivery_views/one", id=delivery)["passage_id"]
    assert len(manager.call("passage_views/one", id=passage)["crew"]) == PLACES


def choose_a_passage(skipper, delivery, planned):
    year = planned | {"departed": "2020-01-01", "arrived": "2020-12-31"}
    passages = skipper.timed("arrivals/clashing", voyage=year)
    assert len(passages) == 3 * CREW_SIZE
    skipper.timed("arrivals/link", id=delivery, seen=0, chosen=passages[0])
    assert skipper.call("arrivals/clashing", voyage=year) == passages[1:]


def build_the_firm():
    manager = signed_in("manager")
    sailors = invite_everyone(manager)
    for senior in sailors[:2]:
        appoint(manager, senior, "ocean_skipper")
    passages = [
        sail(sailors[max(0, junior + 1 - CREW_SIZE) : junior + 1], turn * SAILORS + junior)
        for turn in range(ROUNDS)
        for junior in range(2, SAILORS)
    ]
    delete_a_busy_invitee(manager, passages)

    assert ocean_skippers(manager) == SAILORS
    assert len(manager.timed("profiles/one", id=sailors[-1].id)["chain"]) == SAILORS
    assert [row["dependents"] for row in manager.timed("appointments/list")] == [SAILORS - 2] * 2
    assert len(manager.timed("passage_views/list")) == ROUNDS * (SAILORS - 2)

    crew = sailors[-PLACES:]
    deliveries = [crew_a_delivery(manager, crew, number) for number in range(DELIVERIES)]
    cancel_and_restore(manager, deliveries[0][0])
    change_and_log(manager, crew[0], *deliveries[-1])
    choose_a_passage(crew[0], *deliveries[-2])
    assert len(crew[0].timed("home/agenda")["deliveries"]) == DELIVERIES - 2
    ending = manager.call("appointments/decision", sailor_id=sailors[0].id)["choices"][0]
    assert len(ending["endangered"]) == PLACES * (DELIVERIES - 2)
    appoint(manager, sailors[0], None)
    assert ocean_skippers(manager) == 1
    return manager, sailors[0]


def restore_the_firm(manager, senior):
    assert ocean_skippers(manager) == 1
    lines = manager.timed("logbook/page")["lines"]
    assert [it["sailor"]["name"] for it in lines if it["is_invitation_deleted"]] == ["Ann Smit"] * 2
    assert len(manager.timed("home/agenda")["at_risk"]) == DELIVERIES - 2
    appoint(manager, senior, "ocean_skipper")
    assert ocean_skippers(manager) == SAILORS
    assert standings(manager) == ["ready"] * (DELIVERIES - 2) + ["logged"] * 2


people = serve(build_the_firm)
serve(lambda: restore_the_firm(*people))
