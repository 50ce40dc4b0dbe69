#!/usr/bin/env python3
"""Runs the built server at the size of a large temple, on real cores and a real disk.

Twelve leaders share 300 volunteers, and all post at once until every week that can be scheduled is
full, first with ordinary notices and then with staggered ones. Nobody may end up past three, and
the screens that count the most have to stay quick. They also all press Remind at once, and nobody
may be reminded twice.
"""
import json
import os
import re
import subprocess
import time
import urllib.error
import urllib.request
import uuid
from collections import Counter, defaultdict
from concurrent.futures import ThreadPoolExecutor

VOLUNTEERS, TEAMS, PASSWORD = 300, 12, "marigolds-and-jasmine"


def send(cookie, export, **arguments):
    headers = {"Content-Type": "application/json", "Idempotency-Key": uuid.uuid4().hex, "Cookie": cookie}
    request = urllib.request.Request(f"{os.environ['URL']}/_calls/{export}", json.dumps(arguments).encode(), headers)
    return urllib.request.urlopen(request, timeout=30)


def call(cookie, export, **arguments):
    with send(cookie, export, **arguments) as reply:
        return json.load(reply)


def sign_in(email):
    with send("", "account/sign_in", email=email, password=PASSWORD) as reply:
        return reply.headers["Set-Cookie"].split(";")[0]


def wait_for(find):
    for _ in range(3000):
        if found := find():
            return found
        time.sleep(0.01)
    raise TimeoutError(open("log").read()[-2000:])


def is_up():
    try:
        return urllib.request.urlopen(f"{os.environ['URL']}/healthz", timeout=5)
    except OSError:
        return False


def invite(office, name):
    call(office, "people/invite", name=name, email=f"{name}@example.com", role="volunteer")


def add_account(office, name):
    """Invites someone, and accepts with the link that the server prints in place of mailing it."""
    def links():
        # The log may be read in the middle of a write, so a link only counts with its closing quote.
        return list(dict.fromkeys(re.findall(r'/reset#([\w-]+)"', open("log").read())))

    earlier = len(links())
    invite(office, name)
    call("", "reset/set_password", code=wait_for(lambda: links()[earlier:])[0], password=PASSWORD)
    return sign_in(f"{name}@example.com")


def set_up(office):
    """Returns each leader's cookie with their team's id. Every volunteer is on three teams."""
    cookies = [add_account(office, f"leader{team}") for team in range(TEAMS)]
    ids = {person["name"]: person["id"] for person in call(office, "people/list")}

    leaders = []
    for team, cookie in enumerate(cookies):
        team_id = call(office, "teams/add", details={"name": f"Team {team}", "purpose": ""})
        people = [ids[f"volunteer{n}"] for n in range(VOLUNTEERS) if (team - n) % TEAMS in (0, 1, 5)]
        call(office, "roster/add", team_id=team_id, person_ids=people + [ids[f"leader{team}"]])
        call(office, "roster/set_leader", team_id=team_id, person_id=ids[f"leader{team}"], is_leader=True)
        leaders.append((cookie, team_id))
    return leaders


def post_until_refused(cookie, team_id, week, kind="required", most=3):
    posting = {"team_ids": [team_id], "title": "Rota", "body": "x" * 4000, "kind": kind, "week": week}
    posted = []
    while len(posted) <= most:
        try:
            posted.append(call(cookie, "posting/post", posting=posting))
        except urllib.error.HTTPError as refusal:
            assert json.load(refusal)["code"] == "no_room"
            break
    return posted


def check_week(office, leaders, week):
    with ThreadPoolExecutor(TEAMS) as pool:
        posted = sum(pool.map(lambda leader: post_until_refused(*leader, week), leaders), [])
    asked = Counter(receipt["id"] for id in posted for receipt in call(office, "tracking/one", id=id)["receipts"])
    assert max(asked.values()) == 3, f"someone has {max(asked.values())} notices in week {week}"


def timed(cookie, export, **arguments):
    began = time.monotonic()
    result = call(cookie, export, **arguments)
    seconds = time.monotonic() - began
    print(f"{export}: {seconds * 1000:.0f} ms")
    assert seconds < 5, f"{export} is too slow"
    return result


def check_own_weeks(office, posted, first):
    """Everyone's notices have to fill their weeks in order from `first`, three to a week."""
    given = defaultdict(list)
    for id in posted:
        for receipt in call(office, "tracking/one", id=id)["receipts"]:
            given[receipt["id"]].append(receipt["week_to_come"])
    assert all(sorted(weeks) == [first + n // 3 for n in range(len(weeks))] for weeks in given.values())
    assert max(map(len, given.values())) == 3 * 26


def check_staggering(office, leaders, volunteer, this_week):
    for summary in call(office, "tracking/list", before=None)["notices"]:
        call(office, "revising/withdraw", seen={key: summary[key] for key in ("id", "posted_at", "stage")})

    first = this_week + 1
    with ThreadPoolExecutor(TEAMS) as pool:
        posted = sum(pool.map(lambda leader: post_until_refused(*leader, first, "staggered", 3 * 26), leaders), [])
    check_own_weeks(office, posted, first)

    timed(office, "tracking/list", before=None)
    timed(volunteer, "board/mine", asked_week=None)
    everyone = [person["id"] for person in call(office, "people/list")]
    timed(office, "roster/add", team_id=leaders[2][1], person_ids=everyone)
    check_own_weeks(office, posted, first)


def check_reminders(office, leaders):
    def post_to_everyone():
        posting = {"team_ids": [team_id for _, team_id in leaders], "title": "Fire drill", "body": "", "kind": "required"}
        return call(office, "posting/post", posting=posting | {"week": call(office, "outlook/choices")["this_week"]})

    def mailed(subject="A reminder"):
        return Counter(re.findall(rf'to "(\S+)": "{subject}"', open("log").read()))

    drill = post_to_everyone()
    with ThreadPoolExecutor(TEAMS) as pool:
        told = list(pool.map(lambda leader: call(leader[0], "reminding/remind", id=drill), leaders))
    assert sum(told) == VOLUNTEERS and call(office, "reminding/remind", id=drill) == TEAMS
    wait_for(lambda: len(mailed()) == VOLUNTEERS + TEAMS)
    assert set(mailed().values()) == {1}

    drill = post_to_everyone()
    assert timed(office, "reminding/remind", id=drill) == VOLUNTEERS + TEAMS
    assert all(receipt["reminded_on"] for receipt in timed(office, "tracking/one", id=drill)["receipts"])
    wait_for(lambda: sum(mailed().values()) >= 2 * (VOLUNTEERS + TEAMS))
    assert set(mailed().values()) == {2}
    wait_for(lambda: sum(mailed("A notice for you").values()) >= 2 * (VOLUNTEERS + TEAMS))
    assert set(mailed("A notice for you").values()) == {2}


def check_decline(office, leaders, week):
    """The longest request to everyone, with the longest note, is changed just once it has been shown."""
    was = {"team_ids": [team_id for _, team_id in leaders], "title": "x" * 100, "body": "x" * 4000}
    call(office, "posting/post", posting=was | {"kind": "required", "week": week})
    id = call(office, "posting/post", posting=was | {"kind": "exception", "week": week, "reason": "x" * 500})
    call(office, "exceptions/decline", seen=call(office, "exceptions/list")["waiting"][0], note="x" * 500)
    was = call(office, "revising/as_posted", id=id)
    change = {"was": was, "now": was | {"kind": "optional"}}
    try:
        call(office, "revising/revise", id=id, change=change)
        raise AssertionError("a decline was erased")
    except urllib.error.HTTPError as refusal:
        assert json.load(refusal)["code"] == "declined"
    shown = timed(office, "revising/decline_of", id=id)["asked_at"]
    timed(office, "revising/revise", id=id, change=change, decline_shown=shown)


def main():
    wait_for(is_up)
    office = sign_in("office@example.com")
    volunteers = [add_account(office, f"volunteer{number}") for number in range(VOLUNTEERS)]
    leaders = set_up(office)
    check_reminders(office, leaders)
    this_week = call(office, "outlook/choices")["this_week"]
    check_decline(office, leaders, this_week)

    # This begins with next week, in case this one ends while it runs.
    for week in range(this_week + 1, this_week + 27):
        check_week(office, leaders, week)

    outlook = timed(office, "outlook/for_teams", team_ids=[team_id for _, team_id in leaders], changing=None)
    assert outlook["people"] == VOLUNTEERS + TEAMS and outlook["on_several_teams"] == VOLUNTEERS
    timed(office, "tracking/list", before=None)
    timed(office, "people/list")
    timed(leaders[0][0], "teams/one", id=leaders[0][1])

    # The rules look at every scheduled notice for each person who joins, so this is their longest job.
    everyone = [person["id"] for person in call(office, "people/list")]
    timed(office, "roster/add", team_id=leaders[0][1], person_ids=everyone)
    outlook = call(office, "outlook/for_teams", team_ids=[leaders[0][1]], changing=None)
    assert max(person["load"] for week in outlook["weeks"] for person in week["full"]) == 3

    # Every volunteer asks to join one team, and its leader accepts all but one at once.
    leader, team_id = leaders[1]
    for volunteer in volunteers:
        call(volunteer, "roster/ask_to_join", team_id=team_id)
    asking = timed(leader, "teams/one", id=team_id)["asking"]
    assert len(asking) == VOLUNTEERS * 3 // 4 and all(it["email"] == f"{it['name']}@example.com" for it in asking)
    offered = timed(office, "roster/candidates", team_id=team_id)
    assert {it["email"] for it in asking} <= {it["email"] for it in offered}
    timed(leader, "roster/turn_down", team_id=team_id, person_id=asking.pop()["id"])
    timed(leader, "roster/add", team_id=team_id, person_ids=[it["id"] for it in asking])
    assert len(call(leader, "teams/one", id=team_id)["members"]) == VOLUNTEERS

    check_staggering(office, leaders, volunteers[0], this_week)


settings = {"ADMIN_EMAIL": "office@example.com", "ADMIN_PASSWORD": PASSWORD, "SMTP": "log"}
with open("log", "w") as log:
    server = subprocess.Popen([os.environ["PROGRAM"]], env=os.environ | settings, stdout=log, stderr=log)
try:
    main()
finally:
    server.terminate()
    server.wait()
