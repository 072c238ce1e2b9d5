// An admin corrects the name of someone who has joined.
import calls { Seen }
import test_tabs { BrowserTab, css }
import server/scenarios { anonymous, kill, start, wait }
import ./account
import ./account { signed_in }
import ./closing
import ./closing { close_through }
import ./helpers { events, hand_in, open_books, purchase, race, sentences, tell_story, Union }
import ./main { play }
import ./people
import ./people { Named, id_of, invited, name_is_taken, name_limits }
import ./state { UserName }
import ./statements

fn Union.name_of(self, login: Str) -> Text {
  everyone = @admin.send(Server.people.list())
  everyone.first_where(it => it.email == "{login}@example.com")?.name else panic("not listed")
}

// Whoever has this login, as a form that was opened now would have them.
fn Union.seen(self, login: Str) -> Seen<Named> {
  Seen.of(Named { id: id_of(@admin, login), name: @name_of(login) })
}

fn Union.correct(self, login: Str, name: UserName) {
  @admin.send(Server.people.correct_name(@seen(login), name))
}

fn Union.names(self) -> List<Text> { @admin.send(Server.people.list()).map(it => it.name) }

fn Union.open_form(self, login: Str) -> BrowserTab {
  tab = @admin.open_tab("/people")
  tab.click("Change {login}@example.com")
  tab.click("Correct the name")
  tab
}

fn save(tab: BrowserTab, name: Str) {
  tab.type("Name", name)
  tab.click("Save")
}

test "a corrected name is the same account's, and frees the old one" with scenarios, test_tabs {
  play(() => {
    (union, (uche, _)) = (open_books(), invited("Uche"))
    (hers, office) = (union.ngozi.open_tab("/account"), union.open_form("ngozi"))
    save(office, "Ngozi Okafor")
    expect office.count(css("dialog[open]")) == 0
    expect office.texts(css(".pair"))[2] == "Ngozi Okafor ngozi@example.com"
    expect office.texts(css(".role")) == ["Treasurer", "Admin", "Member", "Committee", "Member"]

    hers.reload()
    expect hers.texts(css("h1")) == ["Ngozi Okafor"]
    expect signed_in("ngozi").send(Server.account.me()).name == "Ngozi Okafor"

    expect union.news() == ["Admin changed a name from Ngozi to Ngozi Okafor"]
    expect sentences(uche) == sentences(union.ngozi)
    his = uche.open_tab("/history")
    expect his.has_text(css(".history li:first-child"), "Mar 1, 2027")
    expect not his.received_text().contains("@example.com")

    union.admin.send(Server.people.invite("Ngozi", "second@example.com", :member))
    expect union.names() == ["Admin", "Ada", "Obi", "Ngozi Okafor", "Uche", "Ngozi"]
  })
}

test "a name that's blank, too long or another's is refused with its reason"
    with scenarios, test_tabs {
  play(() => {
    union = open_books()
    union.admin.send(Server.people.invite("Chi", "chi@example.com", :member))
    union.admin.send(Server.people.set_disabled(id_of(union.admin, "obi"), true))
    refusals: [(Text, Text)] = [
      ("", name_limits), ("   ", name_limits), ("n".repeat(101), name_limits),
      (" ADMIN ", name_is_taken), ("chi", name_is_taken), ("Obi", name_is_taken),
    ]

    for (name, reason) in refusals {
      office = union.open_form("ngozi")
      save(office, name)
      expect office.is_visible(reason)
      office.close()
    }

    expect union.names() == ["Admin", "Ada", "Obi", "Ngozi", "Chi"]
    expect union.news() == ["Admin disabled Obi"]

    longest = each("n", "ọ").repeat(100)
    save(union.open_form("ngozi"), longest)
    expect union.names() == ["Admin", "Ada", "Obi", longest, "Chi"]
  })
}

test "saving the same name makes no line, but changing its capitals does"
    with scenarios, test_tabs {
  play(() => {
    union = open_books()
    office = union.open_form("ngozi")
    expect office.value("Name") == "Ngozi"
    office.click("Save")
    expect office.count(css("dialog[open]")) == 0 and union.news() == []

    save(union.open_form("ngozi"), "NGOZI")
    expect union.news() == ["Admin changed a name from Ngozi to NGOZI"]
  })
}

test "a new name is cleaned before it's checked or saved" with scenarios, test_tabs {
  set_time_limit(2m)
  play(() => {
    union = open_books()
    refusals: [(Text, Text)] = [
      ("Obi\u{2800}", name_is_taken),
      ("\u{3164}", name_limits),
      ("\u{2800}", name_limits),
    ]
    for (name, reason) in refusals {
      office = union.open_form("ngozi")
      save(office, name)
      expect office.texts(css(".field-error")) == [reason]
      office.close()
    }

    for name in ["Ngozi ", "Ngozi\u{200b}"] { union.correct("ngozi", name) }
    expect union.name_of("ngozi") == "Ngozi" and union.news() == []

    union.correct("ngozi", "\u{202e}ibO")
    expect union.name_of("ngozi") == "ibO"
    save(union.open_form("ngozi"), "  Ngọzị   Okafor ")
    expect union.name_of("ngozi") == "Ngọzị Okafor"
    expect union.news()
      == ["Admin changed a name from Ngozi to ibO", "Admin changed a name from ibO to Ngọzị Okafor"]

    save(union.open_form("ngozi"), " {"n".repeat(100)}\u{200b} ")
    expect union.name_of("ngozi") == "n".repeat(100)
  })
}

test "a form whose name has changed since it opened saves nothing" with scenarios, test_tabs {
  play(() => {
    union = open_books()
    (first, second) = (union.open_form("ngozi"), union.open_form("ngozi"))
    save(first, "Ngozi Okafor")
    wait(5s)  // The list behind the second form follows the change.
    expect second.texts(css(".pair"))[2] == "Ngozi Okafor ngozi@example.com"

    save(second, each("Ngozi Eze", "Ngozi", "Ngozi Okafor"))
    expect second.is_visible(
      "This name has changed since you opened the form, so nothing was saved. Cancel, and open it again."
    )
    expect union.name_of("ngozi") == "Ngozi Okafor" and union.news().size == 1

    second.click("Cancel")
    second.click("Change ngozi@example.com")
    second.click("Correct the name")
    expect second.value("Name") == "Ngozi Okafor"
    save(second, "Ngozi Eze")
    expect union.name_of("ngozi") == "Ngozi Eze"
  })
}

test "a correction whose reply is lost is saved once" with scenarios, test_tabs {
  play(() => {
    union = open_books()
    office = union.open_form("ngozi")
    office.set_network(:lost_reply(1), only: "/_calls/people/correct_name")
    save(office, "Ngozi Okafor")
    wait(1m)
    expect office.count(css("dialog[open]")) == 0 and union.news().size == 1
  })
}

test "a correction is only offered to an admin, for those who have joined"
    with scenarios, test_tabs {
  play(() => {
    union = open_books()
    union.admin.send(Server.people.invite("Chi", "chi@example.com", :member))
    union.admin.send(Server.people.set_disabled(invited("Uche").1, true))
    for (officer, is_admin) in [(copy union.admin, true), (copy union.ada, false)] {
      tab = officer.open_tab("/people")
      for login in ["admin", "ngozi", "uche", "ada", "chi"] {
        menu: Text = "Change {login}@example.com"
        if tab.is_visible(menu) { tab.click(menu) }
        expect (login, tab.is_visible("Correct the name")) == (login, is_admin and login != "chi")
        tab.press("escape")
      }
    }

    for person in [copy union.obi, copy union.ngozi, anonymous()] {
      expect person.open_tab("/people").count(css("table")) == 0
    }

    own = union.admin.open_tab("/people")
    own.click("Change admin@example.com")
    expect own.texts(css("[role=menuitem]")) == ["Correct the name"]
  })
}

test "only an admin corrects a name, and only once its owner has joined" with scenarios, test_tabs {
  play(() => {
    union = open_books()
    correcting = Server.people.correct_name(union.seen("ngozi"), "Ngozi Okafor")
    for person in [copy union.ada, copy union.obi, copy union.ngozi] {
      expect person.send(correcting) fails e and e.kind is :forbidden
    }

    expect anonymous().send(correcting) fails e and e.kind is :signed_out

    union.admin.send(Server.people.invite("Chi", "chi@example.com", :member))
    expect union.correct("chi", "Chika") fails e and e.message.contains("invite them again")
    nobody = Seen.of(Named { id: "no-such-id", name: "" })
    expect union.admin.send(Server.people.correct_name(nobody, "Chika")) fails e
      and e.kind is :not_found

    union.admin.send(Server.people.invite("Chika", "chi@example.com", :member))
    expect union.names() == ["Admin", "Ada", "Obi", "Ngozi", "Chika"]
    expect union.news() == []
  })
}

test "of two people who are given one name at once, only one gets it" with scenarios {
  play(() => {
    union = open_books()
    racing = [
      union.admin.new_call(Server.people.correct_name(union.seen("ngozi"), "Amaka")),
      union.admin.new_call(Server.people.correct_name(union.seen("obi"), "amaka")),
    ]

    line_count = events(union.ngozi).size
    winner = race(racing)
    expect union.names()[2..] == if winner == 0 { ["Obi", "Amaka"] } else { ["amaka", "Ngozi"] }
    expect events(union.ngozi).size == line_count + 1
  })
}

test "of two corrections of one name at once, only one is saved" with scenarios {
  play(() => {
    union = open_books()
    names: [UserName] = ["Ngozi Okafor", "Ngozi Eze"]
    racing =
      names.map(it => union.admin.new_call(Server.people.correct_name(union.seen("ngozi"), it)))
    line_count = events(union.ngozi).size
    winner = race(racing)
    expect union.name_of("ngozi") == names[winner]
    expect events(union.ngozi).size == line_count + 1
  })
}

test "an admin's own corrected name lasts, whatever ADMIN_NAME says" with scenarios, test_tabs {
  play(() => {
    union = open_books()
    save(union.open_form("admin"), "Emeka Nwosu")
    kill()
    start(["ADMIN_NAME=Chairman"])
    expect union.admin.send(Server.people.list()).map(it => (it.name, it.role))
      == [("Emeka Nwosu", :admin), ("Ada", :treasurer), ("Obi", :committee), ("Ngozi", :member)]

    id = hand_in(union.admin, purchase("2027-01-10", 5_000, "Sand"))
    expect union.admin.open_tab("/expenses/{id}").has_text(css(".byline"), "Entered by Emeka Nwosu")
    expect sentences(union.admin)[3..] == [
      "Admin changed a name from Admin to Emeka Nwosu",
      "Emeka Nwosu handed in Sand, ₦5,000 paid on Jan 10, 2027",
    ]
  })
}

test "expenses go by the new names, while the history and statements keep the old ones"
    with scenarios, test_tabs {
  play(() => {
    story = tell_story()
    union = Union {
      admin: signed_in("admin"),
      ada: story.ada,
      obi: story.obi,
      ngozi: invited("Ngozi").0,
    }

    _ = close_through(story.ada, "2027-01-31")
    union.admin.send(Server.closing.reopen(1, "To check it"))
    (old_sentences, statement) = (sentences(story.obi), union.ngozi.send(Server.statements.get(1)))

    union.correct("obi", "Obi Eze")
    union.correct("ada", "Ada Nwosu")
    _ = hand_in(story.obi, purchase("2027-02-11", 5_000, "Sand"))
    union.correct("obi", "Ada")  // Even her old name doesn't make him the author of her lines.
    union.correct("admin", "Emeka")
    _ = close_through(story.ada, "2027-01-31")

    expect sentences(story.obi)
      == old_sentences + [
        "Admin changed a name from Obi to Obi Eze",
        "Admin changed a name from Ada to Ada Nwosu",
        "Obi Eze handed in Sand, ₦5,000 paid on Feb 11, 2027",
        "Admin changed a name from Obi Eze to Ada",
        "Admin changed a name from Admin to Emeka",
        "Ada Nwosu closed the books through Jan 31, 2027, in statement 2",
      ]
    expect union.ngozi.send(Server.statements.get(1)) == statement
    expect union.ngozi.send(Server.statements.list()).map(it => it.closed_by)
      == ["Ada Nwosu", "Ada"]

    tab = story.obi.open_tab("/expenses/{story.masons}")
    expect tab.texts(css(".byline")).all(it => it.ends_with("Entered by Ada"))
    expect tab.is_visible("by Ada Nwosu") and tab.texts(css(".history strong")) == ["Obi", "Ada"]
  })
}

test "someone who is disabled stays so, and whoever could enable them still can" with scenarios {
  play(() => {
    union = open_books()
    (ada, ngozi_id, is_by_admin) = (union.ada, id_of(union.ada, "ngozi"), each(false, true))
    officer = if is_by_admin { union.admin } else { ada }
    officer.send(Server.people.set_disabled(ngozi_id, true))
    var everyone = ada.send(Server.people.list())

    union.correct("ngozi", "Ngozi Okafor")
    everyone[3].name = "Ngozi Okafor"
    expect ada.send(Server.people.list()) == everyone
    expect anonymous().send(Server.account.sign_in("ngozi@example.com", "a-password")) fails _
    expect (ada.post_call(Server.people.set_disabled(ngozi_id, false)).status() == 403)
      == is_by_admin
  })
}
