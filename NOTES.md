# Notes

## Rules that always hold
### Who may see and do what
Each role may also do all that the ones above it may.

| Who | May |
|-|-|
| A visitor | Sign in, and nothing else. Nobody joins without an invitation |
| A member | See the remittances, the accepted expenses with their receipts, what's unexplained, the statements, and the history of those and of people's accounts |
| The committee | Hand in expenses, correct or withdraw their own, and see everyone's waiting and returned ones |
| A treasurer | Record, correct and remove remittances. Accept or return expenses, and take back an acceptance. Close the books. Name the project. Invite members, and disable or enable members and the committee |
| An admin | Reopen the latest statement that stands. Give out roles, and disable or enable anyone else. Correct the name of anyone who has joined, even their own or a disabled person's. Admins may demote or disable each other |

- Members never see an expense that's waiting or returned, or why it was returned, beyond what they saw while it was accepted and why that was taken back.
- Only an admin enables someone whom an admin disabled, even after a treasurer had, or who was disabled before the app kept who did it. If that's an invitee, only an admin cancels the invitation, since the address could then be invited afresh.

### The money
- Each accepted expense is paid from the oldest money left, at the rate that this money really got. One that spans remittances is split between them, and its parts add up to it exactly.
- A fully spent remittance accounts for exactly its dollars, to the cent.
- Accepted spending never exceeds the naira received, even when a remittance is corrected or removed.
- Books that an earlier release saved still open, with every figure as it was.

### Expenses and their receipts
- No account accepts an expense that it entered.
- Only the person who entered an expense can change what it says, and nobody can while it's accepted. A returned one can't be accepted until they've handed it in again.
- Whoever accepts, returns, corrects or withdraws an expense, or attaches its receipt, does so to the version that they saw. If it has changed since, nothing is saved.
- Members can always open a receipt that was accepted, and never one that wasn't. After a take-back, that line of the history opens it, unless the take-back is from before receipts were kept. A receipt only ever downloads with the bytes that were handed in, under the ending of a picture or a PDF, whichever it is.

### Statements
A day is *closed* if a standing statement runs through it or a later day.
- The books are only closed through a day that's before today in Nigeria, and after any closed day, and only if the remittances through it cover the accepted spending through it.
- Whoever closes the books saves the statement that they previewed. If it has changed since, nothing is saved.
- A statement has every remittance and accepted expense, dated through its last day, that no standing statement had. So each closed one is counted in exactly one.
- Standing statements chain, to the cent and the kobo. Each brings forward what the one before carried forward, and that, plus sent, less spent, is what it carries forward.
- Closing changes no cost, and while a statement stands, its remittances and expenses keep the same figures everywhere. So they can't be corrected, removed or taken back, and no remittance can be recorded on, or moved to, a closed day.
- A statement never changes, apart from being marked reopened, once, and its number is never reused. Only the latest standing one is reopened, with a reason. The books then behave as if it had never been made.

### Names
- Wherever a person's name is given, it's *cleaned* before it's checked or saved: invisible characters go, spaces at the ends go, and a run of spaces becomes one. No account is given a name that's then blank, over 100 characters, or another's apart from capitals. Invited and disabled accounts count. A name that's already saved may repeat, or not be clean.
- Correcting a name changes nothing else about the account, and a disabled one stays disabled. Nothing is saved if the name is no longer the one that the admin's form opened with, or if the new one is the same once both are cleaned.

### The history
- Each of these has one line, which says who did what and when:
  - a change to a remittance or an expense;
  - a closing or a reopening;
  - an invitation to a role above member, or a change of role, with any old and new role;
  - disabling or enabling someone;
  - correcting a name, with the old and the new;
  - renaming an invitee whom a line names, or canceling their invitation.
- Nothing else has a line, and nor does a request that's refused or changes nothing. No line has an email address.
- The history is never rewritten. A line keeps the names that its author and its subject had then, and a statement those of whoever closed or reopened it.

## Other rules
### Remittances and costs
- A remittance's dollars are all that left the union's account, so fees count toward its rate.
- Remittances are numbered by date, so recording an older one renumbers those after it. Those of one day go in the order that they were recorded, and one day's expenses in the order that they were first handed in.
- Expenses draw on the money by the day that they were paid, whatever order they're accepted in. So an old receipt can move later open expenses to newer money, and change dollar costs that members have seen. The treasurer's screen says so first, but the acceptance isn't stopped if another officer has only just changed that.
- An expense may be older than the money that pays for it, since committees buy on credit. Its page says so.
- A part's dollar cost can be a cent away from its own nearest cent, since it's each remittance's running total that's rounded.
- A date can't be later than today in Nigeria, or earlier than 2000.
- A remittance is at most $10 million, and any amount of naira at most ₦100 billion. Amounts go to the cent and the kobo, and are above zero, apart from a count.
- The treasurer is warned, but not stopped, if an expense has the same date and amount as another that's waiting or accepted, or if a rate is more than a quarter away from the latest other remittance's.
- Members can read the reason for correcting or removing a remittance, for taking back an acceptance, and for reopening a statement.

### Expenses and their receipts
- An expense that's more than the money left can be handed in, but waits until more has arrived.
- An officer who entered an expense corrects it, and can't return it while it's waiting.
- Any correction, or a new receipt, hands a returned expense in again. If whoever entered it has left, it stays returned, and someone else can enter it afresh.
- An expense has at most one receipt, a picture or a PDF of up to 10,000,000 bytes, and can be accepted without one. Files that are dropped together are all refused. One that was never accepted is deleted when it's replaced or withdrawn. Members get the file's name and any location that's in it, and the screen says so wherever one is chosen.
- As a PDF is downloaded, its name gets ".pdf" after it, unless it already ends so, in any capitals. To make room, what's before that ending is cut to 236 bytes, though a name that has the ending is only cut if it's over 255. If a receipt's name has only dots, spaces and invisible characters before its ending, "receipt" goes in front.
- Members' browsers may get an accepted expense's revision, which counts its changes. No screen shows it.

### Statements
- A statement's period begins the day after the standing one before it ends. The first has no beginning.
- An expense that's dated on a closed day, but isn't in that day's statement, is marked "Late" on the screens, even while it's waiting or returned. It draws after the closed ones, goes in the first statement that's made after it's accepted, and stays marked.
- A preview says how many expenses through that day are waiting, and their total. Returned ones aren't counted. That's no part of the statement, so a change to it doesn't stop the closing. A new project name or statement number does.
- What a statement says is left of a remittance is as of its last day. Later expenses go on drawing on that, as the remittance's own page shows.
- The count of naira held is optional, and may be zero. What's carried forward beyond it is "not accounted for", and is costed as the next expense would be. A surplus is in naira only. A count changes no other figure, in that statement or the next.

### Names and invitations
- The invisible characters are those that Unicode calls ignorable, format or control characters, and U+FFFC and U+1D159. A tab, a line break and U+2800, the blank braille cell, count as spaces.
- A correction may change only a name's capitals. People, the account screen and an expense's "Entered by" and "Accepted by" go by the new name. When admins correct their own, that line is under the old one. A form for a name that has been changed, and then changed back, can still be saved.
- If a saved name repeats another's, it can be corrected to one that's free, but not just to other capitals, and an invitee can only be invited again under a free one.
- Inviting someone again, before they've joined, sends a new link and corrects their name. It only changes their role if an admin does it. If it changes both, the rename's line comes first.
- If ADMIN_NAME is blank once cleaned, the admin is called "Admin". If the name is taken, the first free number from 2 goes after it, and it's cut to keep within 100 characters. The server doesn't start with a longer ADMIN_NAME. Adding that admin has no line.

### Screens
- A correction form only opens for someone who could save it. Anyone else gets the reason in its place.
- The Review screen shows 40 waiting expenses to a page, oldest first. Its total is for all of them.
- Spending's search finds an amount as the screen shows it, or without its sign and commas. It goes by parts of words, so "$7" also finds an expense that cost $70.00.
- At any width from 360 pixels, Spending's naira and "True cost", Remittances' "Unexplained" and Statements' "Carried forward" are whole and in view without scrolling sideways, for amounts up to $100,000 and ₦150,000,000. Where a table of money has too little room, each row is a card. On a tablet, a card has all the columns, in lettering of the same size.
- The app's own words and figures read as usual beside anything that's typed, on the screen and in the copied summary. Characters that steer the direction of text are saved, but only a form's fields and the spreadsheet's cells have them. Words in a right-to-left script keep their own direction.
