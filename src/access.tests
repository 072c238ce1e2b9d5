import server/access_test { Customer }
import server/scenarios { TestClient, anonymous }
import server/two_worlds
import ../share/entries { Words }
import ./account { joined, signed_in }
import ./helpers { accept, hand_in, purchase, seen_by, transfer }
import ./main { play }
import ./people { invited }
import ./receipts { pdf }
import ./remittances
import ./expenses

// The whole union shares one set of books, so this is about roles. It finds each export by itself,
// and fails if a visitor or a role can use one that isn't listed for them below.
test "each route refuses the roles that it isn't for" with scenarios {
  set_time_limit(5m)
  access_test.run(play, set_up_users, [:shared("/*")])
}

// The test above lets a `:shared` route send anything. This one plays a scene twice, changing only
// a secret, and fails if any route then sends an outsider something different.
test "only an officer can tell what a member's email address is" with scenarios {
  set_time_limit(5m)
  two_worlds.run(play, worlds => {
    (admin, (bo, _)) = (signed_in("admin"), invited("bo"))
    _ = worlds.secretly_either(
      owner: admin,
      outsiders: [bo, anonymous()],
      () => admin.post_call(Server.people.invite("Ann", "ann@example.com", :member)),
      () => admin.post_call(Server.people.invite("Ann", "amy@example.com", :member)),
    )
  })
}

// Each role is refused everything but what follows `except`, so a route that's added later is too.
const open_to_members = """
  /_calls/session /_calls/sign_out /_calls/account/* /_calls/reset/*
  /_calls/books/* /_calls/history/* /_calls/overview/* /receipts/*
  """

const open_to_committee =
  "{open_to_members} /_calls/expenses/* /_calls/receipts/* /_calls/review/queue"

const closed_to_treasurers = "/_calls/people/set_role"

// This is called for each of two groups of people, on one server.
fn set_up_users(name: Str) -> Customer {
  (admin, member, signed_out) = (signed_in("admin"), joined(name), joined("old-{name}"))
  expect signed_out.post("/_calls/sign_out", "").status() == 204
  (committee, _) = invited("committee-{name}", :committee)
  (treasurer, _) = invited("treasurer-{name}", :treasurer)
  (leaver, leaver_id) = invited("left-{name}", :treasurer)
  admin.send(Server.people.set_disabled(leaver_id, true))
  keep_some_books(name, treasurer, committee)
  Customer {
    people: [admin, copy treasurer, copy committee, copy member],
    refused: [
      (signed_out, "/_calls/account/me /_calls/books/* /_calls/remittances/*"),
      (leaver, "/_calls/account/me /_calls/books/* /_calls/remittances/* /_calls/people/*"),
      (member, "/_calls/* except {open_to_members}"),
      (committee, "/_calls/* except {open_to_committee}"),
      (treasurer, closed_to_treasurers),
    ],
  }
}

// Gives each route something to work on, and sends those calls that the test can't make up.
fn keep_some_books(name: Str, treasurer: TestClient, committee: TestClient) {
  _ = treasurer.send(Server.remittances.record(transfer("2027-01-04", 1_000, 1_500_000)))
  ids = List.filled_by(
    3,
    _ => hand_in(committee, purchase("2027-01-10", 1_000, Words("{name}'s sand"))),
  )
  committee.send(Server.receipts.attach(ids[0], pdf(name)))
  accept(treasurer, ids[0])
  committee.send(Server.expenses.withdraw(seen_by(committee, ids[1])))
}
