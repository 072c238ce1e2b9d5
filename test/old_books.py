#!/usr/bin/env python3
"""Opens books that an earlier release saved, with what it let in and today's wouldn't.

The archive is the data folder of commit 05f9c0d's server. Ada has recorded $1,000 as ₦1,500,000,
and accepted Obi's ₦900,001 for "Cement", paid to "Eze", each followed by U+202E. Its receipt is
receipt.html. Ngozi is a member, and so are "Obi" and "Uche", each followed by U+2800.
"""
import os
import subprocess
import tarfile
from pathlib import Path

from years_of_books import PASSWORD, URL, Person, wait_for

BOOKS = Path(__file__).parent / "data/books_of_05f9c0d.tar.gz"


def signed_in(login):
    person = Person()
    person.call("account/sign_in", email=f"{login}@example.com", password=PASSWORD)
    return person


def check_expense(member):
    [line] = member.call("books/spending")
    assert [part["amounts"] for part in line["parts"]] == [{"naira": 900_001, "dollars": 600}]
    assert member.call("overview/get")["unexplained"] == {"naira": 599_999, "dollars": 400}

    download = member.browser.open(f"{URL}/receipts/{line['id']}", timeout=60)
    assert download.headers.get_filename() == "receipt.html.pdf"
    assert download.read() == b"%PDF-1.4\n<script>alert(1)</script>"

    # The server sends this with the page already drawn.
    assert "Cement, ₦900,001 paid on Feb 1, 2026" in member.get("/history").decode()


def check_names(admin, member):
    def names():
        return [signed_in(login).call("account/me")["name"] for login in ("second", "uche")]

    def line_count():
        return len(member.call("history/recent", page=1)["lines"])

    def correct(was, now):
        [account] = [it["id"] for it in admin.call("people/list") if it["name"] == was]
        admin.call("people/correct_name", seen={"id": account, "name": was}, name=now)

    try:
        admin.call("people/invite", name="Uche", email="new@example.com", role="member")
    except AssertionError as refusal:
        assert "Another account has that name" in str(refusal)
    else:
        raise AssertionError("a second Uche was invited")

    lines_before = line_count()
    correct("Obi\u2800", "Obi")
    correct("Uche\u2800", "Uche")
    assert (names(), line_count()) == (["Obi\u2800", "Uche\u2800"], lines_before)

    correct("Obi\u2800", "Obi Eze")
    assert (names(), line_count()) == (["Obi Eze", "Uche\u2800"], lines_before + 1)


def main():
    with tarfile.open(BOOKS) as archive:
        archive.extractall("data")

    settings = {"DATA": "data", "DATA_THERE": "1", "SMTP": "log"}
    with open("server.log", "w") as log:
        server = subprocess.Popen(os.environ["PROGRAM"], env=os.environ | settings, stdout=log, stderr=log)
    try:
        wait_for(lambda: Person().get("/healthz") is not None)
        ngozi = signed_in("ngozi")
        check_expense(ngozi)
        check_names(signed_in("admin"), ngozi)
    finally:
        server.terminate()
        server.wait()


main()
