# Dollars Sent, Naira Spent

This web app keeps the books of a Nigerian town union in Houston that's paying for a building back home. It lets every member check the spending in Nigeria against the money that was sent.

The treasurer records each remittance as dollars sent and naira received. The project committee hands in expenses in naira, with their receipts, and the treasurer accepts or returns them. The app draws each accepted expense from the oldest money left, at the rate that this money really got. Members then see what everything cost in dollars, and how much of each remittance is still unexplained.

Members can also read who changed what, download the books, and copy a summary for WhatsApp. For a meeting, an *officer*, who is a treasurer or an admin, closes the books through a day. That makes a numbered statement, which *stands* unless an admin reopens it. NOTES.md says who may do what, and has the rules that the brief left open.

## Try it
You need Stet, and Node 22.15 or later. Start the server from this folder:

    ADMIN_EMAIL=admin@example.com ADMIN_PASSWORD=a-long-password stet run

It keeps the books in data/, and prints its mail instead of sending it. You can play everyone in one browser.

1. Open http://127.0.0.1:8080, and sign in with that address and password.
2. Under **People**, press **Invite someone** three times. Invite Ada at ada@example.com as Treasurer, Obi at obi@example.com as Committee, and Ngozi at ngozi@example.com as Member. The server prints a link for each of them.
3. Open Ada's link, set a password such as `a-long-password`, press **Sign in with it**, and sign in as her. Under **Remittances**, press **Record a remittance** for each of these:

   | Date sent | Dollars sent | Naira received |
   |-|-|-|
   | January 4, 2026 | 1,000 | 1,500,000 |
   | February 1, 2026 | 2,000 | 3,200,000 |

4. Sign in as Obi by his link, in the same way, and press **Hand in an expense**. It's for Cement, the amount is 1,900,000, and it was paid on February 5, 2026, to Okafor & Sons, for Materials. Press **Hand it in**.
5. Press Obi's name and then **Sign out**, and sign in as Ada again. Under **Review**, the cement would cost "$1,250.00 from No. 1 + No. 2". Press **Accept**.
6. Sign in as Ngozi by her link. Under **Spending**, open Cement. Its true cost is $1,250.00, since it used up the first remittance and went on to the second:

   | Remittance | Naira drawn | Rate per $1 | Dollar cost |
   |-|-|-|-|
   | No. 1 · Jan 4, 2026 | ₦1,500,000 | ₦1,500.00 | $1,000.00 |
   | No. 2 · Feb 1, 2026 | ₦400,000 | ₦1,600.00 | $250.00 |

7. Open **Remittances**. No. 1 is "All explained", and No. 2 has $1,750.00, or ₦2,800,000, unexplained.

## What's proved, and what's tested
To check it all, run `stet prove --thorough` and `stet test --scripts`. The tests also need Python 3.10 and Chromium.

### The brief's rules are proved
- **Each expense is drawn from the oldest money left.** No remittance is touched until those before it are spent, and an expense never gets newer money than one that comes after it.
- **An expense that spans remittances is split between them.** Its parts add up to it exactly, and each is within a cent of its cost at its own remittance's rate.
- **A fully spent remittance accounts for exactly its dollars, to the cent.** What a remittance has explained is the sum of the parts that it paid for. The rest is unexplained, and is never negative.
- **Accepted spending never exceeds the naira received,** after any change that the server can save.
- **No account accepts an expense that it entered.**
- **Members get every remittance and every accepted expense,** once each and as it's saved. They can open no other expense.

The proofs are about the server, and stop at what it sends. They take Stet's word for its store, for its accounts and for who is signed in, and they say nothing of a call that panics.

### What else is proved
**The figures** (src/costing.stet, ledger.stet, books.stet and overview.stet). The books are the same for every user. Remittances go by date. Expenses go statement by statement, with the open ones last, and by date within each. A remittance's explained dollars are within half a cent of their exact cost, however many parts there are. An expense's page gets the ledger's own parts, and the payments on a remittance's page add up to what it has explained. The overview's totals are the sums of the remittances and of the accepted expenses.

**Changes to the books** (src/rules.stet, expense_rules.stet and review.stet). Only an officer changes a remittance, accepts or returns an expense, or names the project. Only whoever entered an expense corrects it, withdraws it or hands it in again, while they're on the committee or above and it isn't accepted. Each change gives an expense a higher revision number. Accepting succeeds just when an officer accepts the current revision of someone else's waiting expense, and there's the money for it. It then accepts that expense unaltered, and no other. An expense's own page is sent the figures that go with its revision. Only a take-back undoes an acceptance, and it leaves the expense returned.

**Statements** (src/statement_rules.stet and statement_figures.stet). Only an officer closes the books, through a day that's before today and after every standing statement. A new statement has the next number, the project's name, and who closed it and when. It brings forward what the last one carried forward. That, plus what was sent, less what was spent, is what it carries forward, to the cent and the kobo. It's drawn up with the dollar costs that the books have. It's never altered or removed, apart from being marked reopened, once, by an admin, while it's the latest that stands. While it stands, no remittance on its days or expense that it lists is changed, and no remittance is added or moved to those days.

**The history** (src/history_rules.stet). Each change to a remittance, an expense or a statement adds exactly one line, and no line about them is added otherwise. The line says who did what and when, with the right figures and any saved reason. A take-back's line holds the receipt that had been accepted, and no other line holds one. No line is altered or removed.

**Accounts and names** (src/people.stet, account_rules.stet and name_rules.stet). Changing someone's role, disabling them or enabling them adds exactly one line, with the name that they then had. Asking for what's already so adds none. A treasurer can only enable an account that a treasurer shut out. Only an officer sets someone else's name, and once a line is about someone, renaming or removing them adds another. Only an admin corrects a name, for someone who has joined, and only if the old name that they send is still the saved one. That saves the cleaned name and one line with both names, and changes nothing else. If the two names are the same once cleaned, nothing changes at all.

**Who sees what** (src/access.stet and privacy.stet). A member can read the history's lines about remittances, acceptances, take-backs, statements and accounts, and no others. The committee can read every line, and open every expense. Whoever may read a line gets the receipt that it holds, and no other. Handing in, correcting, returning or withdrawing an expense makes no difference to what a member gets from the fourteen queries about the books, even a refusal.

**A receipt's name** (src/receipts.stet). The function that names a download ends it in .pdf, in some capitals, unless it's a picture, and leaves the file the same.

### What's checked on every save
These rules aren't proved, but the server refuses any change that breaks one. They're the `guard_rule` lines in the files of rules.
- A new name is clean, isn't blank, and isn't another account's. Once someone has joined, their name only changes along with a line that corrects it, and before that only an officer changes it.
- Only an admin sets a role, and a new line about an account agrees with how the account is left.
- A new statement lists just the remittances and accepted expenses that were open through its day, each once and as it's saved. Its lists add up to its totals, and each expense is paid in full.
- A withdrawn expense's id isn't used again.

A new release also checks that the saved totals are the sums of the rows, and won't start if they differ.

### What's only tested
- **The page** is only tested, with all that it shows or adds up.
- **Requests.** Apart from accepting, it's only tested that a fair request succeeds and saves what was sent, and that an out-of-date screen is refused. So are signing in, checking dates, lost replies, restarts, and people acting at once.
- **Some figures** are only tested: the order within one day, the rate that's shown, the totals by category, which expense a payment is labeled with, what a waiting expense would cost, the Review screen's figures, and the spreadsheet.
- **Statements.** It's only tested that closing saves the costs that were drawn up, that they then stay put, and that reopening undoes it. So are working out today's date in Nigeria, finding what the last statement carried forward, filing an expense under its statement or as late, what's left or not accounted for, and refusing a shortfall.
- **Names and accounts.** Cleaning a name, and which names count as the same, are only tested. So is that older lines keep their author's old name, that an invitation is told apart from a change of role, that lines have no email address, and that a treasurer can't overrule an admin who has disabled someone.
- **Privacy.** It's only tested that the spreadsheet, the receipts and requests to change something tell a member nothing of an expense that's waiting or returned. Dividing the history into pages is only tested too. Nothing checks how long a reply takes.
- **Receipts.** Keeping the file, and sending it under its right name, are only tested.

The rules' tests break each rule on purpose. src/model.tests and people_model.tests send random requests, fair and unfair, and compare each answer with a plain model. test/years_of_books.py checks 1,500 expenses on the built server against exact fractions, and times each read with 8,000 more waiting. test/old_books.py opens books that an earlier release saved, and src/readme.tests follows the example above.

## Putting it online
Stet's pages are experimental.

For a hosting service, run `stet release --verify --target x86_64-linux-gnu` and then `stet deploy docker`, which adds a Dockerfile and out/backup. Ship everything in out/, and give it these settings. `stet doc DEPLOY BACKUPS` has the rest.
- HOST=0.0.0.0 serves other machines, and PORT is 8080 by default. HOSTS lists the names that people call it by, separated by commas, such as books.example.com or a router's nas.lan or nas.fritz.box. The server refuses any other, apart from an address or a local name such as localhost.
- STET_BEHIND_PROXY=https says that a proxy in front of it handles TLS. With no proxy, as on a local network, set it to `none`. Passwords and cookies then travel unencrypted.
- DATA is the folder for the books and the receipts, which has to be on a disk that lasts. After the first start, set DATA_THERE=1, so that it won't start empty if that disk is missing. Back it up with `out/backup --from FOLDER --to NEW_FOLDER`, and never with cp.
- ADMIN_EMAIL and ADMIN_PASSWORD add an admin, whom members know by ADMIN_NAME, or else as "Admin". After that, the name can only be corrected under People. Use an address that's yours, since its mail can reset the password. If no admin can sign in, a new address adds another.
- SMTP is the mail relay's HOST:PORT, and SMTP_LOGIN is user:password@HOST if it needs a login. MAIL_FROM is the sender's address, and SITE_URL is where a mail's links lead.

Online, you need a real mail relay, even on a local network. Without one, each invitation is refused with "This site can't send email yet." SMTP=log, which prints the mail instead, only works on your own machine.

## Limits
- A remittance that's on its way when the books are closed can't be given its true date, unless an admin reopens that statement.
- A receipt that was accepted can never be removed, even by an admin. Taking the acceptance back doesn't make the expense secret either: members still have it as it was, in the history and in any reopened statement.
- The rules are about accounts, so an admin could invite a second address of their own, and accept its expenses. Members would read that it was given a role.
- A name can look just like another's by a letter from another alphabet, as "Оbi" does with a Cyrillic О. A name that a correction has freed can also go to someone else, though members would read of that correction.
- Uploads have no quota, so one committee account can fill the disk. An officer can disable it, but that doesn't free the space.

## The code
- src/ is the server. Start with state.stet and rules.stet, then access.stet, costing.stet and ledger.stet. For statements, read statement_rows.stet, statement_figures.stet and closing.stet. The .tests files are beside what they test, and helpers.tests has what they share.
- site/ is the page, with a file for each screen, and share/ has what both sides use. site/catalogs/en.json rewords one of Stet's messages, so that the typed words in it come last. To see each edit as you make it, use `stet run --watch`, and open http://127.0.0.1:8081.
- The page uses Stet's look, data tables, dialogs, menus, toasts, tooltips, uploads and zoomable. It leaves out tabs, since waiting and returned expenses are best seen together, and the combobox, since the longest list to choose from has six entries. The drawing on the overview is its own, as there's no part for charts.
