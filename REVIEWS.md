# Reviews

## 2027-01-09, a second look, of e8d5d36
This looked where the review below didn't. Again no fault was found in the money, in who may see or do what, or in keeping the data. There's one bug that could hurt members, and two small ones. The program hasn't changed since that review, so its findings are still open.

### Bugs
**1. A receipt that's offered as a PDF can be a web page or a batch file.** Obi hands in an expense with a file named `receipt.html`, which has these two lines. Ada accepts it, and Ngozi, a member, presses "Download the receipt (PDF)".

    %PDF-1.4
    <h1>Sign in again</h1><script>document.title="script ran"</script>

- Right answer: the file is refused, or else it's saved under a name that ends in .pdf. NOTES.md says that a receipt is "a picture or a PDF", and the link says PDF. A picture that's named `r.html` is already sent as `r.html.png`.
- What happened: Chromium saved `receipt.html`, and opening that file ran its script. It runs as a local file, outside the app's site, but could show a false sign-in form.
- `receipt.pdf.bat`, with `%PDF-1.4` and then `echo hello`, was also saved under its own name. It wasn't run, as there's no Windows here. The server keeps the endings .hta and .exe too.
- It takes a committee account and ill will. The same link is there before the expense is accepted, for the treasurer to check. After a take-back and a withdrawal, Ngozi still got `receipt.html` from the history, where nobody can remove it.

**2. Searching Spending for an amount as it's shown finds nothing.** The books have "Cement", shown as ₦250,000 and $166.67.
- Right answer: a search for `$166.67` or `₦250,000` finds it, as `166.67` and `250,000` do. That's how every screen writes an amount, so it's how a member would type or paste one.
- What happened: the table was empty, under "0 accepted expenses: ₦0, which cost $0.00". So a member who is checking a payment is told that it isn't in the books.

**3. README.md's way to do without a mail relay doesn't work online.** Start the server with SMTP=log, HOSTS=nas.lan and STET_BEHIND_PROXY=none, and invite someone.
- Right answer: the link is printed, since "Putting it online" says "To print the mail instead, set only SMTP=log". Or else README.md says that this is only for one's own machine.
- What happened: the invitation is refused with "This site can't send email yet", so nobody can join. The log says that SMTP=log is only for development, as it does with STET_BEHIND_PROXY=https. That refusal is sensible, so it's the instruction that misleads.

### For the owner to decide
- **Money that's on its way when the books are closed can't be given its true date.** The form says to wait until it has arrived, but asks for the day that it was sent. With the books closed through June 30, a remittance sent on June 29 was refused. The treasurer has to give a false date, or have an admin reopen the statement. The preview doesn't ask whether any is on its way.
- **An acceptance can change other costs with no warning,** as NOTES.md allows. Ada was told that hers would change none. An admin then accepted a later expense, "Roof", and Ada's acceptance still went through, which took Roof from $666.67 to $1,000.00. Both figures were right at the time.
- **An upright tablet hides the main figures.** At 800 and 820 pixels wide, "True cost" on Spending and "Unexplained" on Remittances are out of sight until the table is scrolled sideways.

### What was tried, and held
- **The data:** upgrading books that 4d6e02c saved, with the first saved types, receipts and a repeated name. The server wouldn't start on a journal that was cut, altered, missing or in use, and nor would the old release on the upgraded books. A lost or cut receipt gave an error, and a linked folder worked.
- **Closing:** 150 closings, each racing an acceptance, a take-back, a new or removed remittance, or another closing. Each statement that was saved was the one previewed. One printed on six pages, in dark mode.
- **Invitations and mail:** 1,100 invitations, 13 odd addresses, and links that were used, replaced, canceled, expired or disabled. Mail got past a relay that was down during a kill -9, and past addresses that it refused or hung on. A restart didn't bring back a demoted or disabled first admin.
- **Receipts:** empty, oversized, SVG and HEIC files, odd names, the same file on two expenses, refused uploads, which left nothing on the disk, and 4 MB over a 50 KB/s link.
- **In Chromium:** five languages and time zones, markup and control characters in names and descriptions, typing before the script had loaded, 36 seconds offline, and plain HTTP on a local name. Also a session that ended in a form, a demotion with Review open, Back after signing out, and an expense that changed under an open dialog.

Backups by out/backup weren't tried.

## 2027-01-09, of 39fae12
No fault was found in the money, in who may see or do what, or in keeping the data. There are two small bugs, and each takes an unusual character that someone pastes on purpose.

### Bugs
**1. An invisible character gets a name past the checks.** Obi has joined. On People, an admin corrects three other people's names:

| New name | Right answer | What happened |
|-|-|-|
| "Obi" and then U+2800, the blank braille cell | Refused as taken, as "Obi" and then U+200B is | Saved. It reads "Obi" |
| U+202E, the right-to-left override, and then "ibO" | Refused, or else shown as "ibO" | Saved. It reads "Obi" |
| U+3164, the Hangul filler, alone | Refused as blank, as U+200B alone is. After "Obi", the app itself counts it as invisible | Saved. The name has no letters, and this machine drew an empty box |

People then listed three accounts as "Obi", and the history said "Obi handed in" of two different people's expenses. A treasurer's invitation takes the same three names. NOTES.md says that no account is given another's name, "ignoring capitals, extra spaces and invisible characters", and the ticket says that a name isn't blank. Members know an account only by its name.

**2. An expense's words can turn the amount and date beside them backward.** Obi hands in ₦900,001, paid on 2026-02-01, for "Cement" and then U+202E. An admin accepts it.
- Right answer: the history reads "Admin accepted Cement, ₦900,001 paid on Feb 1, 2026", or the description is refused. What someone types shouldn't change how the app's own figures read.
- What happened: in Chromium it reads "Admin accepted Cement6202 ,1 beF no diap 100,009₦ ,". So the amount looks like 100,009, on a line that can never be changed.
- With that character after the payee "Eze" instead, the expense's page reads "Paid to EzeibO yb deretnE · slairetaM · 6202 ,1 beF no", which garbles who entered it. The saved figures are right in both cases.

### For the owner to decide
README.md or NOTES.md names each of these gaps. Each was tried, and could hurt someone.
- **An admin can accept their own spending through a second address.** One invited admin+2@example.com to the committee, handed in ₦5,000 from it, and accepted that. Members only read that a new name was invited to the committee. A "near" name can also look exactly like another: "Оbi" with a Cyrillic О was allowed beside "Obi".
- **A freed name can go straight to someone else.** After Obi became Emeka and Ngozi became Obi, the old Obi's lines in the history still said "Obi", while "Entered by Obi" meant Ngozi. This bears on the open question in NOTES.md.
- **A receipt that was accepted by mistake can never be removed.** After a take-back and a withdrawal, a member still downloaded "my-passport.jpg", byte for byte. Not even an admin can stop that.
- **One committee account can fill the disk quickly.** Thirty receipts added 288 MB in under two seconds, on the same machine. Disabling the account doesn't free the space, since only whoever entered an expense can withdraw it. For the same reason, a departed person's returned expense stays on Review, and in its total, for good.
- **Sending an invitation again can take away its role.** The form starts at Member, and when an admin invited a treasurer again as that, she became a member. The history does say so.

### What was tried, and held
- **The money:** 5,000 random steps on the built server against a separate model in exact fractions, with about 240 closings, reopenings, late expenses, ties, take-backs, removals and restarts. Every cost, refusal, statement, shortfall and "would cost" agreed, as did the spreadsheet's dollars for each remittance.
- **Input:** the largest and smallest amounts, 15 ways of typing an amount, impossible and future dates, wild page numbers, and formulas and line breaks in the spreadsheet.
- **Access:** a stranger and a member asking for a waiting receipt, a treasurer changing a higher or disabled invitee, two admins disabling each other at once, ADMIN_EMAIL set to a member's address, and a draft left on a shared browser.
- **Repeats and crashes:** a request repeated across a restart, a lost reply followed by an edit, and kill -9 under four writers, which kept all 495 confirmed expenses and their receipts.
- **In Chromium:** double clicks and taps on Accept, a card that moves just before it's pressed, two officers correcting one remittance, and a count edited while its preview loads.
- **Size:** with 200 remittances and 5,000 accepted expenses, each main screen opened in half a second at 1,280 and 360 pixels, apart from a statement of all 5,200 rows, which took under 4 seconds.
