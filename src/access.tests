import calls { Edit, Seen }
import server/access_test { Customer }
import server/request_search
import server/scenarios { Reply, TestClient, anonymous }
import server/two_worlds
import ../share/entries { Purchase, Reason, Words }
import ../share/roles { Role }
import ./account { signed_in }
import ./closing { close_through }
import ./expense_report { Version }
import ./helpers {
  accept, attach, hand_in, ngozi_the_member, purchase, seen_by, Story, take_back, tell_story,
  transfer,
}
import ./ledger { Sent }
import ./main { play }
import ./people { Named, invited }
import ./receipts { pdf }
import ./remittances
import ./expenses
import ./review
import ./books

// The whole union shares one set of books, so this is about roles. It finds each export by itself,
// and fails if a visitor or a role can use one that isn't listed for them below.
test "each route refuses the roles that it isn't for" with scenarios {
  set_time_limit(5m)
  access_test.run(play, set_up_users, [:shared("/*")])
}

// The test above lets a `:shared` route send anything. This one plays a scene twice, changing only
// a secret, and fails if any route then sends an outsider something different.
test "only an officer can tell what a member's email address is" with scenarios {
  set_time_limit(5m)
  role = each(Role.member, :committee)  // The second has a line in the history.
  two_worlds.run(play, worlds => {
    (admin, (bo, _)) = (signed_in("admin"), invited("bo"))
    _ = worlds.secretly_either(
      owner: admin,
      outsiders: [bo, anonymous()],
      () => admin.post_call(Server.people.invite("Ann", "ann@example.com", role)),
      () => admin.post_call(Server.people.invite("Ann", "amy@example.com", role)),
    )
    try_attaching([bo, anonymous()], "no-such-id")
  })
}

test "members can't tell what's in an expense that's waiting or returned" with scenarios {
  set_time_limit(5m)
  is_returned = each(false, true)
  two_worlds.run(play, worlds => {
    (story, ngozi) = (tell_story(), ngozi_the_member())
    _ = worlds.secretly_either(
      owner: story.ada,
      outsiders: [ngozi, anonymous()],
      () => review_in_secret(story, purchase("2027-01-05", 700_000, "Goat"), is_returned),
      () => review_in_secret(story, purchase("2027-02-27", 12_000, "Ram"), is_returned),
    )
    try_attaching([ngozi, anonymous()], story.fuel)
  })
}

// In the test above, both worlds have as many expenses, so a count or a refusal would pass.
test "members can't tell whether an expense has been handed in at all" with scenarios {
  set_time_limit(5m)
  is_returned = each(false, true)
  two_worlds.run(play, worlds => {
    (story, ngozi) = (tell_story(), ngozi_the_member())
    twin_of_cement = purchase("2027-01-10", 1_000_000, "Goat")
    _ = worlds.secretly(
      owner: story.ada,
      outsiders: [ngozi, anonymous()],
      () => review_in_secret(story, twin_of_cement, is_returned),
    )
    try_attaching([ngozi, anonymous()], story.fuel)
  })
}

fn review_in_secret(story: Story, bought: Purchase, is_returned: Bool) -> Reply {
  handed_in = story.obi.post_call(Server.expenses.hand_in(bought, pdf(bought.description)))
  if not is_returned { return handed_in }
  waiting = story.ada.send(Server.review.queue(1)).waiting
  version = waiting.first_where(it => it.purchase == bought)?.version else panic("it's waiting")
  story.ada.post_call(
    Server.review.send_back(Seen.of(version), Reason("Why a {bought.description}?"))
  )
}

// two_worlds can't make up a file, so it's shown a call to copy.
fn try_attaching(outsiders: [TestClient], id: Str) {
  seen = Seen.of(Version { id, revision: 2 })
  for outsider in outsiders {
    expect outsider.send(Server.receipts.attach(seen, pdf(""))) fails _
  }
}

test "no request breaks a rule, or makes the server panic" (seed: request_search.Seed)
    with scenarios {
  set_time_limit(5m)
  request_search.run(play, seed, set_up_users)
}

// Each role is refused everything but what follows `except`, so a route that's added later is too.
const open_to_members = """
  /_calls/session /_calls/sign_out /_calls/account/* /_calls/reset/*
  /_calls/books/* /_calls/history/* /_calls/overview/* /_calls/project/get /receipts/* /books.csv
  /_calls/statements/*
  """

const open_to_committee =
  "{open_to_members} /_calls/expenses/* /_calls/receipts/* /_calls/review/queue"

const closed_to_treasurers =
  "/_calls/people/set_role /_calls/people/correct_name /_calls/closing/reopen"

// This is called for each of two groups of people, on one server.
fn set_up_users(name: Str) -> Customer {
  (admin, member, signed_out) = (signed_in("admin"), invited(name).0, invited("old-{name}").0)
  expect signed_out.post("/_calls/sign_out", "").status() == 204
  (committee, _) = invited("committee-{name}", :committee)
  (treasurer, _) = invited("treasurer-{name}", :treasurer)
  (leaver, leaver_id) = invited("left-{name}", :treasurer)
  admin.send(Server.people.set_disabled(leaver_id, true))
  leaver_as_seen = Seen.of(Named { id: leaver_id, name: "left-{name}" })
  admin.send(Server.people.correct_name(leaver_as_seen, "left-{name}"))  // So it can be replayed.
  keep_some_books(name, treasurer, committee)
  number = close_through(treasurer, "2026-12-31").heading.number  // Empty, so it can be replayed.
  admin.send(Server.closing.reopen(number, "For the next group"))
  Customer {
    people: [admin, copy treasurer, copy committee, copy member],
    refused: [
      (signed_out, "/_calls/account/me /_calls/books/* /_calls/remittances/*"),
      (leaver, "/_calls/account/me /_calls/books/* /_calls/remittances/* /_calls/people/*"),
      (member, "/_calls/* except {open_to_members}"),
      (committee, "/_calls/* except {open_to_committee}"),
      (treasurer, closed_to_treasurers),
    ],
  }
}

// Gives each route something to work on, and sends those calls that the test can't make up.
fn keep_some_books(name: Str, treasurer: TestClient, committee: TestClient) {
  sent = transfer("2027-01-04", 3, 4_500)  // Small, so that a search can use it up.
  _ = treasurer.send(Server.remittances.record(sent))
  twice = Sent { id: treasurer.send(Server.remittances.record(sent)), transfer: sent }
  treasurer.send(Server.remittances.remove(Seen.of(twice), "Recorded twice"))
  ids = List.filled_by(
    4,
    _ => hand_in(committee, purchase("2027-01-10", 1_000, Words("{name}'s sand"))),
  )
  attach(committee, ids[0], pdf(name))
  accept(treasurer, ids[0])
  take_back(treasurer, ids[0], reason: "By mistake")
  sand = committee.send(Server.books.expense(ids[0])).purchase
  _ = committee.send(Server.expenses.revise(seen_by(committee, ids[0]), Edit.of(sand, sand)))
  accept(treasurer, ids[0])
  committee.send(Server.expenses.withdraw(seen_by(committee, ids[1])))
}
