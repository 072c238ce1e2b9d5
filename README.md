# Dollars Sent, Naira Spent

The books of a Nigerian town union in Houston that's paying for a building back home. The treasurer records each remittance as dollars sent and naira received. The committee in Nigeria hands in expenses with their receipts, and the treasurer accepts or returns them. Each accepted expense is drawn from the oldest money left, at the rate that this money really got. Members see what everything cost in dollars, how much of each remittance is still unexplained, and who changed what. They can download the books, or copy a summary for WhatsApp.

    ADMIN_EMAIL=you@example.com ADMIN_PASSWORD=a-long-password stet run --watch

Open http://127.0.0.1:8081, sign in, and invite a treasurer, the committee and the members under People. `stet run` prints each invitation's link. It needs Node 22.15 or later. NOTES.md has who may do what, and the questions that the brief left open.

## What's proved, and what's tested
To check it all, run `stet prove` and `stet test --scripts`, which also needs Python 3.10 and Chromium.

**Proved of every change that the server can save** (src/rules.stet):
- Accepted spending never exceeds the naira received.
- No account accepts an expense that it entered, and only a treasurer or an admin accepts, returns, or changes a remittance.
- Only whoever entered an expense changes or removes it, and not while it's accepted.
- Each change to a remittance or an expense adds a line to the history in its maker's name, and no line is ever altered. What the line says is only tested.

**Proved of the costing,** for any remittances and expenses that it's given (src/costing.stet):
- No remittance is touched until those before it are spent, and an earlier expense never gets newer money than a later one.
- While there's enough money, an expense's parts add up to it exactly. Each part is within a cent of its cost at its own remittance's rate.
- A fully spent remittance accounts for exactly its dollars, and none is ever charged more than it had.

Picking out the accepted expenses, putting them in order of date, and adding up the parts for the screens are only tested.

**Proved of who sees what** (src/access.stet): a query can only open a saved expense or a line of the history through two functions. They never give a member an expense that isn't accepted, or a line about handing in, correcting, withdrawing or returning one. That no reply gives those away in another way is only tested.

**Only tested:** that a fair request succeeds, all that the screens show, receipts, dates, accounts, stale screens, lost replies, restarts, and people acting at once. test/years_of_books.py checks 1,500 expenses on the built server against exact fractions.

**Not guarded against:** an admin could invite a second address of their own, and accept its expenses. Admins can also demote or disable each other. Receipts are kept as they came, so members get any location that's in a photo.

## The code
- src/ is the server. Start with state.stet and rules.stet, then access.stet, costing.stet and ledger.stet. The .tests files are beside what they test.
- site/ is the page, with a file for each screen, and share/ has what both sides use.
- The page uses Stet's look, data tables, dialogs, menus, toasts, tooltips, uploads and zoomable. It leaves out tabs, since waiting and returned expenses are best seen together, and the combobox, since the longest list to choose from has six entries. The drawing on the overview is its own, as there's no part for charts.

## Putting it online
Stet's pages are experimental.

For a hosting service, run `stet release --verify --target x86_64-linux-gnu` and then `stet deploy docker`, which adds a Dockerfile and out/backup. Ship everything in out/, and give it these settings. `stet doc DEPLOY BACKUPS` has the rest.
- HOST=0.0.0.0 serves other machines, and PORT is 8080 by default. HOSTS lists the names that people call it by, separated by commas, such as books.example.com or a router's nas.lan or nas.fritz.box. The server refuses any other, apart from an address or a local name such as localhost.
- STET_BEHIND_PROXY=https says that a proxy in front of it handles TLS. With no proxy, as on a local network, set it to `none`. Passwords and cookies then travel unencrypted.
- DATA is the folder for the books and the receipts, which has to be on a disk that lasts. After the first start, set DATA_THERE=1, so that it won't start empty if that disk is missing. Back it up with `out/backup --from FOLDER --to NEW_FOLDER`, and never with cp.
- ADMIN_EMAIL and ADMIN_PASSWORD add an admin. Use an address that's yours, since its mail can reset the password. If no admin can sign in, a new address adds another.
- SMTP is the mail relay's HOST:PORT, and SMTP_LOGIN is user:password@HOST if it needs a login. MAIL_FROM is the sender's address, and SITE_URL is where a mail's links lead. Nobody can be invited without them. To print the mail instead, set only SMTP=log.
