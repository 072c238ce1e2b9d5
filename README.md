# Dollars Sent, Naira Spent

The books of a Nigerian town union in Houston that's paying for a building back home. The treasurer records each remittance as dollars sent and naira received. The committee in Nigeria hands in expenses with their receipts, and the treasurer accepts or returns them. Each accepted expense is drawn from the oldest money left, at the rate that this money really got. Members see what everything cost in dollars, how much of each remittance is still unexplained, who changed what, and who was given a role or a new name. They can download the books, or copy a summary for WhatsApp. For a meeting, an officer closes the books through a day, which makes a numbered statement that stays put. Members can read it or print it, and only an admin can reopen it. An admin can also correct anyone's name, while the history and the statements keep the one that they had then.

    ADMIN_EMAIL=you@example.com ADMIN_PASSWORD=a-long-password stet run --watch

Open http://127.0.0.1:8081, sign in, and invite a treasurer, the committee and the members under People. `stet run` prints each invitation's link. It needs Node 22.15 or later. NOTES.md has who may do what, and the rules that the brief left open.

## What's proved, and what's tested
To check it all, run `stet prove` and `stet test --scripts`, which also needs Python 3.10 and Chromium.

The proofs are about the server. They take Stet's word for its store, for its accounts and for who is signed in, and say nothing of a call that panics. They stop at what the server sends, so all that the page shows or adds up is only tested. Apart from accepting, they say what can't be saved, and it's only tested that a fair request succeeds and saves what was sent.

An *officer* is a treasurer or an admin. A statement *stands* until it's reopened. An expense's *revision* is a number that tells its versions apart.

**Proved of every change that the server can save** (src/rules.stet, src/history_rules.stet):
- Accepted spending never exceeds the naira received.
- No account accepts an expense that it entered.
- Only an officer accepts or returns an expense, changes a remittance, closes the books, names the project or sets someone else's name.
- Only whoever entered an expense corrects it, withdraws it or hands it in again. They have to be on the committee or above, and it can't be accepted at the time.
- Only a waiting expense can be accepted. Only a take-back undoes that, and it leaves the expense returned.
- Each change to an expense raises its revision. That an out-of-date screen is refused is proved of accepting, and only tested of the other changes.
- Each change to a remittance or an expense adds exactly one line to the history, and no line about them is added otherwise. The line says who did what and when, with the right figures, and for a return, the saved reason.
- No line of the history is altered or removed.
- A take-back's line holds the receipt that had been accepted, and no other line holds one.
- A statement is never altered or removed, apart from being marked reopened, once. Only an admin does that, to the latest one that stands. Each closing and reopening says who did it and when, and adds exactly one line to the history.
- A new statement has the next number and the project's name. Its last day is before today, and after that of every standing statement. Working out today's date in Nigeria is only tested.
- A statement brings forward what the latest standing one carried forward, or else nothing. Looking that figure up is only tested. That, plus its total sent, less its total spent, is what it carries forward, to the cent and the kobo.
- While a statement stands, no remittance dated through its last day is added, changed or removed, none is moved there, and no expense that it lists is changed. That their dollar costs then stay put is only tested.
- A line about an account says who made it and when, and has the name that the account then had. Once a line is about someone, renaming or removing them adds another. Only an admin adds a line that corrects a name, and it has the old name and the new. No new line tells of a change between two names that are the same once cleaned.
- A treasurer can only enable an account that was shut out by a treasurer. It's only tested that they can't once an admin has disabled it too, and that they can't overrule an admin by canceling an invitation and sending another.

**Proved of accounts** (src/people.stet, src/main.stet): changing someone's role, disabling them or enabling them adds exactly one line about them, with any old and new role. Asking for what's already so adds none. That an invitation is told apart from a change of role, and that lines have no email address, are only tested.

**Proved of correcting a name** (src/people.stet, src/history.stet):
- Only an admin can, only for someone who has joined, and only if the old name that's sent is still the saved one.
- It saves the new name, cleaned, and adds exactly one line. If that's the same as the old name once both are cleaned, nothing changes. Cleaning itself, which takes out invisible characters and extra spaces, is only tested.
- Nothing else changes: no other name, nothing in the books, and no account's address, password or role, or whether it's disabled.
- That older lines still show their author's old name is only partly proved. The step that picks a name from a list of corrections is. Gathering that list, and using the answer, are only tested.

**Proved of accepting** (src/review.stet): it succeeds just when an officer accepts the current revision of someone else's waiting expense, and there's the money for it. It then accepts that expense as it stands, and no other. An expense's own page is sent the figures that go with its revision. That the Review screen is too is only tested.

**Proved of the figures that members are sent** (src/ledger.stet and books.stet, which rest on costing.stet):
- The books have each remittance and each accepted expense once, as it's saved, and nothing else. They're the same for every user.
- Remittances go by date. Expenses go statement by statement, with the open ones last, and by date within each. That those of one day go in the order entered is only tested.
- No remittance is touched until those before it are spent, and an expense never gets newer money than one that comes after it.
- Each accepted expense's parts add up to it exactly, and each part is within a cent of its cost at its own remittance's rate. The expense's own page gets those same parts.
- What a remittance has explained is the sum of the parts that it paid for, and of the payments on its page. Its dollars are within half a cent of their exact cost, however many parts there are. The rest is unexplained, and is never negative. So a fully spent one accounts for exactly its dollars.
- The overview's total sent is the sum of the remittances. Its total explained is the sum of the accepted expenses, in naira and in dollars, and the rest is its total unexplained.
- Drawing up a statement gives each of its expenses the dollar cost that it has in the books (src/statement_figures.stet). That closing saves those same costs is only tested.

These figures are only tested: the rate that's shown, which statement an expense is filed under and whether it's late, what a statement says is left of each remittance or isn't accounted for, the totals by category, which expense each payment or each block in the overview's drawing is labeled with, the spreadsheet, and what a waiting expense would cost.

**Proved of who sees what** (src/access.stet, src/privacy.stet):
- A member can open every accepted expense and no other. The committee can open them all.
- A member can read the history's lines about remittances, acceptances, take-backs, statements and accounts, and no others. The committee can read every line. Dividing the history into pages, and putting names to it, are only tested.
- Whoever may read a line gets the receipt that it holds, and no other. Sending the file is only tested.
- Handing in, correcting, returning or withdrawing an expense makes no difference to what a member gets from the fourteen queries about the books (`privacy.Query`), even a refusal. That's only tested of the spreadsheet, the receipts and requests to change something, and nothing checks how long a reply takes.

An expense that was accepted and then taken back doesn't become secret. Members still have it as it was, in the history and in any reopened statement.

**Proved of naming a download** (src/receipts.stet): a receipt that isn't a picture gets a name that ends in .pdf, in some capitals, and stays the same file. That each route sends it under that name, and that a picture gets its own ending, are only tested.

**Checked each time that a change is saved,** but not proved (the `guard_rule` lines in src/rules.stet):
- Once someone has joined, their name only changes along with one new line that corrects it. Before that, only an officer changes it.
- No account is given a name that isn't clean, is blank, or is another's once both are cleaned. Which names count as the same is only tested.
- Only an admin sets a role. A new line about an account agrees with the role that it's left with, or with whether it's disabled or has joined.
- A new statement lists just the remittances and accepted expenses that were open through its day, each once and as it's saved. So each closed one is counted in exactly one standing statement, and no waiting expense gets into one.
- Its remittances, expenses, categories and remainders add up to its totals, and each expense is paid in full.
- A withdrawn expense's id isn't used again, so an old revision can't come to mean other figures.

A new release also checks that the saved totals are the sums of the remittances and the accepted expenses, and won't start if they differ.

**Also only tested:** keeping a receipt's file, dates, signing in, that closing changes no cost, that it's refused for a shortfall or a stale preview, that reopening undoes it, lost replies, restarts, and people acting at once. src/state.tests breaks each rule on purpose. src/model.tests sends random requests, fair and unfair, and compares each answer and the books with a plain model. src/people_model.tests does the same for the accounts. test/years_of_books.py checks 1,500 expenses on the built server against exact fractions, as they're closed and reopened, and times each read with 8,000 more waiting and 1,000 corrected names. test/old_books.py opens books that an earlier release saved. Other tests check that the figures are in view from 360 to 1,440 pixels (src/widths.tests), that an expense is found by what its row shows (src/search.tests), and that typed words can't steer the text beside them (src/direction.tests).

**Not guarded against:**
- The rules are about accounts, so an admin could invite a second address of their own, and accept its expenses. Members would read that it was given a role.
- A name can look just like another's by a letter from another alphabet, as "Оbi" does with a Cyrillic О. A name that a correction has freed can also go to someone else, though members would read of that correction.
- Uploads have no quota, so one committee account can fill the disk. An officer can disable it, but that doesn't free the space.

## The code
- src/ is the server. Start with state.stet and rules.stet, then access.stet, costing.stet and ledger.stet. For statements, read statement_rows.stet, statement_figures.stet and closing.stet. The .tests files are beside what they test.
- site/ is the page, with a file for each screen, and share/ has what both sides use. site/catalogs/en.json rewords one of Stet's messages, so that the typed words in it come last.
- The page uses Stet's look, data tables, dialogs, menus, toasts, tooltips, uploads and zoomable. It leaves out tabs, since waiting and returned expenses are best seen together, and the combobox, since the longest list to choose from has six entries. The drawing on the overview is its own, as there's no part for charts.

## Putting it online
Stet's pages are experimental.

For a hosting service, run `stet release --verify --target x86_64-linux-gnu` and then `stet deploy docker`, which adds a Dockerfile and out/backup. Ship everything in out/, and give it these settings. `stet doc DEPLOY BACKUPS` has the rest.
- HOST=0.0.0.0 serves other machines, and PORT is 8080 by default. HOSTS lists the names that people call it by, separated by commas, such as books.example.com or a router's nas.lan or nas.fritz.box. The server refuses any other, apart from an address or a local name such as localhost.
- STET_BEHIND_PROXY=https says that a proxy in front of it handles TLS. With no proxy, as on a local network, set it to `none`. Passwords and cookies then travel unencrypted.
- DATA is the folder for the books and the receipts, which has to be on a disk that lasts. After the first start, set DATA_THERE=1, so that it won't start empty if that disk is missing. Back it up with `out/backup --from FOLDER --to NEW_FOLDER`, and never with cp.
- ADMIN_EMAIL and ADMIN_PASSWORD add an admin, whom members know by ADMIN_NAME, or else as "Admin". After that, the name can only be corrected under People. Use an address that's yours, since its mail can reset the password. If no admin can sign in, a new address adds another.
- SMTP is the mail relay's HOST:PORT, and SMTP_LOGIN is user:password@HOST if it needs a login. MAIL_FROM is the sender's address, and SITE_URL is where a mail's links lead. Nobody can be invited without them. To print the mail instead, set only SMTP=log.
