# Reviews

## 2027-01-09, of 39fae12
No fault was found in the money, in who may see or do what, or in keeping the data. There are two small bugs, and each takes an unusual character that someone pastes on purpose.

### Bugs
**1. An invisible character gets a name past the checks.** Obi has joined. On People, an admin corrects three other people's names:

| New name | Right answer | What happened |
|-|-|-|
| "Obi" and then U+2800, the blank braille cell | Refused as taken, as "Obi" and then U+200B is | Saved. It reads "Obi" |
| U+202E, the right-to-left override, and then "ibO" | Refused, or else shown as "ibO" | Saved. It reads "Obi" |
| U+3164, the Hangul filler, alone | Refused as blank, as U+200B alone is. After "Obi", the app itself counts it as invisible | Saved. The name has no letters, and this machine drew an empty box |

People then listed three accounts as "Obi", and the history said "Obi handed in" of two different people's expenses. A treasurer's invitation takes the same three names. NOTES.md says that no account is given another's name, "ignoring capitals, extra spaces and invisible characters", and the ticket says that a name isn't blank. Members know an account only by its name.

**2. An expense's words can turn the amount and date beside them backward.** Obi hands in ₦900,001, paid on 2026-02-01, for "Cement" and then U+202E. An admin accepts it.
- Right answer: the history reads "Admin accepted Cement, ₦900,001 paid on Feb 1, 2026", or the description is refused. What someone types shouldn't change how the app's own figures read.
- What happened: in Chromium it reads "Admin accepted Cement6202 ,1 beF no diap 100,009₦ ,". So the amount looks like 100,009, on a line that can never be changed.
- With that character after the payee "Eze" instead, the expense's page reads "Paid to EzeibO yb deretnE · slairetaM · 6202 ,1 beF no", which garbles who entered it. The saved figures are right in both cases.

### For the owner to decide
README.md or NOTES.md names each of these gaps. Each was tried, and could hurt someone.
- **An admin can accept their own spending through a second address.** One invited admin+2@example.com to the committee, handed in ₦5,000 from it, and accepted that. Members only read that a new name was invited to the committee. A "near" name can also look exactly like another: "Оbi" with a Cyrillic О was allowed beside "Obi".
- **A freed name can go straight to someone else.** After Obi became Emeka and Ngozi became Obi, the old Obi's lines in the history still said "Obi", while "Entered by Obi" meant Ngozi. This bears on the open question in NOTES.md.
- **A receipt that was accepted by mistake can never be removed.** After a take-back and a withdrawal, a member still downloaded "my-passport.jpg", byte for byte. Not even an admin can stop that.
- **One committee account can fill the disk quickly.** Thirty receipts added 288 MB in under two seconds, on the same machine. Disabling the account doesn't free the space, since only whoever entered an expense can withdraw it. For the same reason, a departed person's returned expense stays on Review, and in its total, for good.
- **Sending an invitation again can take away its role.** The form starts at Member, and when an admin invited a treasurer again as that, she became a member. The history does say so.

### What was tried, and held
- **The money:** 5,000 random steps on the built server against a separate model in exact fractions, with about 240 closings, reopenings, late expenses, ties, take-backs, removals and restarts. Every cost, refusal, statement, shortfall and "would cost" agreed, as did the spreadsheet's dollars for each remittance.
- **Input:** the largest and smallest amounts, 15 ways of typing an amount, impossible and future dates, wild page numbers, and formulas and line breaks in the spreadsheet.
- **Access:** a stranger and a member asking for a waiting receipt, a treasurer changing a higher or disabled invitee, two admins disabling each other at once, ADMIN_EMAIL set to a member's address, and a draft left on a shared browser.
- **Repeats and crashes:** a request repeated across a restart, a lost reply followed by an edit, and kill -9 under four writers, which kept all 495 confirmed expenses and their receipts.
- **In Chromium:** double clicks and taps on Accept, a card that moves just before it's pressed, two officers correcting one remittance, and a count edited while its preview loads.
- **Size:** with 200 remittances and 5,000 accepted expenses, each main screen opened in half a second at 1,280 and 360 pixels, apart from a statement of all 5,200 rows, which took under 4 seconds.
