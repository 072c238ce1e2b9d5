#!/usr/bin/env python3
"""Keeps many years of books on the built server, and checks each figure against exact fractions."""
import json
import os
import random
import re
import subprocess
import time
import urllib.error
import urllib.request
import uuid
from datetime import date, timedelta
from fractions import Fraction

URL = os.environ["URL"]
PASSWORD = "a-long-password"
REMITTANCES, ACCEPTED, WAITING = 120, 1500, 60
BACKLOG = 8000
NAME_CORRECTIONS = 1000
LARGEST_RECEIPT = b"%PDF-1.4\n".ljust(10_000_000, b"x")


class Person:
    def __init__(self):
        self.browser = urllib.request.build_opener(
            urllib.request.ProxyHandler({}), urllib.request.HTTPCookieProcessor())

    def get(self, path):
        return self.browser.open(URL + path, timeout=60).read()

    def post(self, name, body, content_type):
        headers = {"content-type": content_type, "origin": URL, "idempotency-key": uuid.uuid4().hex}
        request = urllib.request.Request(f"{URL}/_calls/{name}", body, headers)
        try:
            reply = self.browser.open(request, timeout=60).read()
        except urllib.error.HTTPError as refusal:
            raise AssertionError(f"{name} got {refusal.code}: {refusal.read()}") from None
        return json.loads(reply or "null", parse_float=Fraction)

    def call(self, name, /, **arguments):
        return self.post(name, json.dumps(arguments).encode(), "application/json")

    def attach(self, version, receipt):
        body = (
            b'--cut\r\ncontent-disposition: form-data; name="arguments"\r\n\r\n%s\r\n'
            b'--cut\r\ncontent-disposition: form-data; name="receipt"; filename="receipt.pdf"\r\n'
            b"content-type: application/pdf\r\n\r\n%s\r\n--cut--\r\n"
        ) % (json.dumps({"seen": version, "receipt": 1}).encode(), receipt)
        self.post("receipts/attach", body, "multipart/form-data; boundary=cut")


def wait_for(find):
    for _ in range(300):
        try:
            if found := find():
                return found
        except OSError:
            pass
        time.sleep(0.1)
    raise TimeoutError("the server didn't answer")


def sign_in_officers():
    admin, obi = Person(), Person()
    wait_for(lambda: admin.get("/healthz") is not None)
    admin.call("account/sign_in", email="admin@example.com", password=PASSWORD)
    admin.call("people/invite", name="Obi", email="obi@example.com", role="committee")
    code = wait_for(lambda: re.search(r"/reset#([\w-]+)", open("server.log").read()))[1]
    obi.call("reset/set_password", code=code, password=PASSWORD)
    obi.call("account/sign_in", email="obi@example.com", password=PASSWORD)
    return admin, obi


def some_day():
    return str(date(2015, 1, 1) + timedelta(random.randrange(3650)))


def keep_books(admin, obi):
    """Returns the remittances and the accepted expenses, each in the order of their dates."""
    sent, spent = [], []
    for _ in range(REMITTANCES):
        cents = random.randrange(100_000, 2_000_000)
        kobo = cents * random.randrange(200, 1700) + random.randrange(100)
        transfer = {"sent_on": some_day(), "dollars": cents / 100, "naira": kobo / 100, "note": ""}
        admin.call("remittances/record", transfer=transfer)
        sent.append((transfer["sent_on"], Fraction(cents, 100), Fraction(kobo, 100)))

    for number in range(ACCEPTED + WAITING):
        kobo = random.randrange(1, 120_000_000)
        purchase = {"paid_on": some_day(), "naira": kobo / 100, "description": f"Load {number}",
                    "payee": "Okafor & Sons", "category": "materials"}
        expense_id = obi.call("expenses/hand_in", purchase=purchase, receipt=0)
        if number < ACCEPTED:
            admin.call("review/accept", seen={"id": expense_id, "revision": 1})
            spent.append((purchase["paid_on"], expense_id, Fraction(kobo, 100)))

    return sorted(sent, key=lambda it: it[0]), sorted(spent, key=lambda it: it[0])


def exact_parts(sent, start, end):
    """With all the naira laid end to end, an expense's parts are where it overlaps each remittance."""
    begins = 0
    for number, (_, dollars, naira) in enumerate(sent, 1):
        overlap = min(end, begins + naira) - max(start, begins)
        if overlap > 0:
            yield number, overlap, overlap * dollars / naira
        begins += naira


def check_costs(person, sent, spent):
    lines = person.call("books/spending")
    assert [line["id"] for line in lines] == [expense_id for _, expense_id, _ in spent]
    start, charged = 0, [0] * len(sent)
    for line, (_, _, naira) in zip(lines, spent):
        for part, (number, drawn, cost) in zip(line["parts"], exact_parts(sent, start, start + naira), strict=True):
            assert (part["remittance_number"], part["amounts"]["naira"]) == (number, drawn)
            assert abs(part["amounts"]["dollars"] - cost) < Fraction(1, 100)
            charged[number - 1] += part["amounts"]["dollars"]
        start += naira

    fully_spent = lines[-1]["parts"][-1]["remittance_number"] - 1
    assert fully_spent > REMITTANCES / 2
    assert charged[:fully_spent] == [dollars for _, dollars, _ in sent[:fully_spent]]
    unexplained = person.call("overview/get")["unexplained"]
    assert unexplained["dollars"] == sum(dollars for _, dollars, _ in sent) - sum(charged)


def close_through(admin, day):
    shown = check_quick("closing/preview", lambda: admin.call("closing/preview", through=day, held=0))
    number = check_quick("closing/close", lambda: admin.call("closing/close", seen=shown["proposal"] | {"held": 0}))
    statement = check_quick("statements/get", lambda: admin.call("statements/get", number=number))
    assert statement["figures"] == shown["figures"]
    return statement["figures"]


def check_statements(admin, obi, sent, spent):
    """Closes most of the books, accepts an expense that's older than all of them, and closes the rest."""
    first = close_through(admin, "2022-12-31")
    check_costs(obi, sent, spent)

    purchase = {"paid_on": "2014-06-01", "naira": 777_777, "description": "Survey", "payee": "Eze", "category": "fees"}
    late = (purchase["paid_on"], obi.call("expenses/hand_in", purchase=purchase, receipt=0), purchase["naira"])
    admin.call("review/accept", seen={"id": late[1], "revision": 1})
    closed = sum(day <= "2022-12-31" for day, _, _ in spent)
    check_costs(obi, sent, spent[:closed] + [late] + spent[closed:])

    second = close_through(admin, "2025-01-01")
    assert second["brought_forward"] == first["carried_forward"]
    assert second["carried_forward"] == obi.call("overview/get")["unexplained"]
    assert [(it["id"], it["cost"]["dollars"]) for it in first["expenses"] + second["expenses"]] == [
        (line["id"], sum(part["amounts"]["dollars"] for part in line["parts"])) for line in obi.call("books/spending")]

    for number in 2, 1:
        check_quick("closing/reopen", lambda: admin.call("closing/reopen", number=number, reason="For the survey"))
    check_costs(obi, sent, [late] + spent)


def pile_up_expenses(obi):
    """One account can hand in any number, and that mustn't hold up anyone else."""
    for number in range(BACKLOG):
        purchase = {"paid_on": some_day(), "naira": 1 + number, "description": "Nails",
                    "payee": "Musa", "category": "materials"}
        obi.call("expenses/hand_in", purchase=purchase, receipt=0)


def check_speed(person):
    """Times every read of the books."""
    sent_id = person.call("books/remittances")[0]["id"]
    waiting_id = person.call("review/queue", page=1)["waiting"][0]["version"]["id"]
    queries = {
        "overview/get": {}, "overview/chores": {}, "review/queue": {"page": 1},
        "books/remittances": {}, "books/remittance": {"id": sent_id},
        "books/spending": {}, "books/expense": {"id": waiting_id},
        "history/recent": {"page": 1}, "history/of_one": {"subject": waiting_id},
        "statements/list": {},
    }
    for name, arguments in queries.items():
        check_quick(name, lambda: person.call(name, **arguments))
    check_quick("books.csv", lambda: person.get("/books.csv"))


def check_correction_speed(obi):
    own_id = obi.call("review/queue", page=1)["waiting"][0]["version"]["id"]
    check_quick("expenses/to_revise", lambda: obi.call("expenses/to_revise", id=own_id))


def check_quick(name, read):
    began = time.monotonic()
    reply = read()
    seconds = time.monotonic() - began
    print(f"{name}: {seconds * 1000:.0f} ms")
    assert seconds < 1.5, f"{name} took {seconds:.1f} s"
    return reply


def check_largest_receipt(admin, obi):
    version = min(obi.call("review/queue", page=1)["waiting"], key=lambda it: it["purchase"]["naira"])["version"]
    obi.attach(version, LARGEST_RECEIPT)
    assert obi.get(f"/receipts/{version['id']}?revision=2") == LARGEST_RECEIPT

    admin.call("review/accept", seen=version | {"revision": 2})
    admin.call("review/take_back", seen=version | {"revision": 3}, reason="It looks altered.")
    line = obi.call("history/recent", page=1)["lines"][0]
    obi.call("expenses/withdraw", seen=version | {"revision": 4})
    assert obi.get(f"/receipts/{line['receipt_of']}/{line['id']}") == LARGEST_RECEIPT


def check_corrected_names(admin, expense_id):
    """Gives both officers the longest names, over and over, which mustn't change or slow the history."""
    told = admin.call("history/of_one", subject=expense_id)
    everyone = [{"id": it["id"], "name": it["name"]} for it in admin.call("people/list")]
    for number in range(NAME_CORRECTIONS):
        seen, name = everyone[number % 2], f"{number} ".ljust(100, "𐐀")
        admin.call("people/correct_name", seen=seen, name=name)
        seen["name"] = name

    assert [line["by"] for line in told] == ["Obi", "Admin"]
    assert admin.call("history/of_one", subject=expense_id) == told
    assert admin.call("books/expense", id=expense_id)["entered_by"] == everyone[1]["name"]
    check_quick("history/of_one, of an account", lambda: admin.call("history/of_one", subject=everyone[0]["id"]))


def main():
    random.seed(1)
    settings = {"ADMIN_EMAIL": "admin@example.com", "ADMIN_PASSWORD": PASSWORD, "SMTP": "log"}
    with open("server.log", "w") as log:
        server = subprocess.Popen(os.environ["PROGRAM"], env=os.environ | settings, stdout=log, stderr=log)
    try:
        admin, obi = sign_in_officers()
        sent, spent = keep_books(admin, obi)
        check_costs(obi, sent, spent)
        check_statements(admin, obi, sent, spent)
        check_largest_receipt(admin, obi)
        pile_up_expenses(obi)
        check_speed(admin)
        close_through(admin, "2025-01-01")
        check_corrected_names(admin, spent[0][1])
        check_speed(admin)
        check_correction_speed(obi)
    finally:
        server.terminate()
        server.wait()


if __name__ == "__main__":
    main()
