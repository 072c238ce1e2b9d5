# Notes

## Open questions
None.

## Rules that always hold
### Who may see and do what
Each role may also do all that the ones above it may.

| Who | May |
|-|-|
| A visitor | Sign in, and nothing else. Nobody joins without an invitation |
| A member | See the remittances, the accepted expenses with their receipts, what's unexplained, the statements, and the history of those and of people's accounts |
| The committee | Hand in expenses, correct or withdraw their own, and see everyone's waiting and returned ones |
| A treasurer | Record, correct and remove remittances. Accept or return expenses, and take back an acceptance. Close the books. Name the project. Invite members, and disable or enable members and the committee |
| An admin | Reopen the latest statement that stands. Give out roles, and disable or enable anyone else. Correct the name of anyone who has joined, even their own or a disabled person's. Admins may demote or disable each other |

### The money
- Each accepted expense is paid from the oldest money left, at the rate that this money really got.
- An expense that spans remittances is split between them, and its parts add up to it exactly.
- A fully spent remittance accounts for exactly its dollars, to the cent.
- Accepted spending never exceeds the naira received, even when a remittance is corrected or removed.
- Books that an earlier release saved still open, with every figure as it was.

### The statements
A statement *stands* until it's reopened. A day is *closed* if a standing statement runs through it or a later day.
- A statement never changes, apart from being marked reopened, once. Its number is never reused.
- While it stands, its remittances and expenses keep the same figures everywhere. So they can't be corrected, removed or taken back, and no remittance can be recorded on, or moved to, a closed day.
- Standing statements chain, to the cent and the kobo. Each brings forward what the one before carried forward, and that, plus sent, less spent, is what it carries forward.
- A statement has every remittance and accepted expense, dated through its last day, that no standing statement had. So each closed one is counted in exactly one.
- Closing changes no cost.
- The books are only closed through a day that's before today in Nigeria, and after any closed day, and only if the remittances through it cover the accepted spending through it.
- Whoever closes the books saves the statement that they previewed. If it has changed since, nothing is saved.
- Only the latest standing statement is reopened, with a reason. The books then behave as if it had never been made.
- Each closing and each reopening has one line in the history, which members read.

### The people
- No account accepts an expense that it entered. The app can't know that two accounts are one person.
- Wherever a person's name is given, it's *cleaned* before it's checked or saved. Invisible characters go, and U+2800, the blank braille cell, counts as a space. Spaces at the ends go, and a run of them becomes one.
- No account is given a name that's blank, or is another's apart from capitals, once both are cleaned. Invited and disabled accounts count. Names that are already saved stay, even if they repeat or aren't clean.
- A new name that's the same as the present one, once both are cleaned, changes nothing and has no line.
- Correcting a name changes nothing else. It's the same account, with the same address, password, role, sessions and expenses, and a disabled one stays disabled.
- Each correction of a name has one line in the history, which members read. It says who did it, when, and the old and new names, and has no email address. A refused correction saves nothing, and has no line.
- If a name isn't the one that the admin's form opened with, their correction isn't saved.
- Only the person who entered an expense can change what it says, and nobody can while it's accepted.
- A returned expense can't be accepted until whoever entered it has handed it in again.
- Whoever accepts, returns, corrects or withdraws an expense, or attaches its receipt, does so to the version that they saw. If it has changed since, nothing is saved.
- Members never see an expense that's waiting or returned, or why it was returned. If they had seen it accepted, the history keeps that, and why it was taken back, and a reopened statement still lists it as it was.
- Members can always open a receipt that was accepted, and never one that wasn't. Once an acceptance is taken back, that line of the history opens the receipt, whatever then happens to the expense. A line offers none if there was none, or if the take-back is from before receipts were kept.
- A receipt only ever downloads under the ending of a picture or a PDF, whichever it is, with the bytes that were handed in. That goes for those in the history too.
- Every change to a remittance or an expense goes in the history as what it was, under the name of whoever made it. The history is never rewritten, and nor is a name that's on it.
- No account changes another's role, shuts it out or lets it back in without a line in the history, which members read. An invitation to a role above member has one too. The line says who did it, when, to whom, and any old and new role, and has no email address.
- A line keeps the names that its author and its subject had then, and a statement those of whoever closed or reopened it. So renaming an invitee whom a line names, or canceling their invitation, has a line too.
- Only an admin enables someone whom an admin disabled, or who was disabled before the app kept who did it. If that's an invitee, only an admin cancels the invitation, since the address could then be invited afresh.

## Other rules
- Expenses draw on the money statement by statement, and then the open ones. Within each group they go by the day that they were paid, whatever order they're accepted in. So an old receipt can move later open expenses to newer money, and change dollar costs that members have seen. The treasurer's screen says so first, but the acceptance isn't stopped if another officer has only just changed that.
- An expense that's dated on a closed day, but isn't in that day's statement, is marked "Late", even while it's waiting or returned. It can be handed in, corrected, accepted and taken back as usual. It goes in the first statement that's made after it's accepted, and stays marked. The spreadsheet follows the order, but has no such mark.
- A preview says how many expenses through that day are waiting, and their total. Returned ones aren't counted. That's no part of the statement, so a change to it doesn't stop the closing. A new project name or statement number does.
- A statement's period begins the day after the standing one before it ends. The first has no beginning.
- What a statement says is left of a remittance is as of its last day. Later expenses go on drawing on that, as the remittance's own page shows.
- The count of naira held is optional, and may be zero. What's carried forward beyond it is "not accounted for", and is costed as the next expense would be. A surplus is in naira only. A count changes no other figure, in that statement or the next.
- An expense may be older than the money that pays for it, since committees buy on credit. Its page says so.
- A treasurer may enter expenses, for another treasurer or an admin to accept.
- A remittance's dollars are all that left the union's account, so fees count toward its rate.
- Remittances sent on the same day go in the order that they were recorded, and expenses paid on the same day in the order that they were first handed in.
- A date can't be later than today in Nigeria, or earlier than 2000.
- A remittance is at most $10 million, and any amount of naira at most ₦100 billion. Amounts go to the cent and the kobo, and are above zero, apart from a count.
- Remittances are numbered by date, so recording an older one renumbers those after it.
- A part's dollar cost can be a cent away from its own nearest cent, since it's each remittance's running total that's rounded.
- An expense that's more than the money left can be handed in, but waits until more has arrived.
- At any width from 360 pixels, Spending's naira and "True cost", Remittances' "Unexplained" and Statements' "Carried forward" are whole and in view without scrolling sideways, for amounts up to $100,000 and ₦150,000,000. Where a table of money has too little room, each row is a card. On a tablet, a card has all the columns, in lettering of the same size.
- Spending's search finds an amount as the screen shows it, or without its sign and commas. It goes by parts of words, so "$7" also finds an expense that cost $70.00.
- The app's own words and figures read as usual beside anything that's typed, on the screen and in the copied summary. Characters that steer the direction of text aren't refused, but are left out wherever the words are shown. Words in a right-to-left script keep their own direction. A form's fields and the spreadsheet's cells have the words as they were saved.
- The Review screen shows 40 waiting expenses to a page, oldest first. Its total is for all of them.
- Any correction, or a new receipt, hands a returned expense in again. If whoever entered it has left, it stays returned, and someone else can enter it afresh.
- A correction form only opens for someone who could save it. Anyone else gets the reason in its place.
- Members can read the reason for correcting or removing a remittance, for taking back an acceptance, and for reopening a statement.
- An expense has at most one receipt, a picture or a PDF of up to 10 MB. It can be accepted without one. Files that are dropped together are all refused. One that was never accepted is deleted when it's replaced or withdrawn.
- Members get a receipt unaltered, with its file's name and any location that's in it. Wherever one is chosen, the screen says so.
- A PDF's name gets ".pdf" after it as it's downloaded, unless it already ends so, in any capitals. To make room, what's before that ending is cut to 236 bytes. A name that has the ending is only cut if it's over 255. If a receipt's name has only dots and spaces before its ending, "receipt" goes in front, since a browser would drop them.
- There's no quota on uploads, since an officer can disable whoever abuses them.
- Members' browsers may get an accepted expense's revision, which counts its changes. No screen shows it.
- The treasurer is warned, but not stopped, if an expense has the same date and amount as another that's waiting or accepted, or if a rate is more than a quarter away from the latest other remittance's.
- The invisible characters are those that Unicode calls ignorable, format or control characters, and U+FFFC and U+1D159. A tab or a line break is a space. A name's limit of 100 characters is on its cleaned form.
- A corrected name has the same limits as in an invitation, and may differ from the old one only in its capitals. The old name is then free. People, the account screen and an expense's "Entered by" and "Accepted by" go by the new one, while the history's older lines keep the old one.
- When admins correct their own names, that line is under the old name.
- A form for a name that has been changed, and then changed back, can still be saved.
- Inviting someone again, before they've joined, sends a new link and corrects their name. It only changes their role if an admin does it. If it changes both, the rename's line comes first.
- Inviting a plain member makes no line, nor does a request that's refused or changes nothing, nor an admin whom the settings add. Roles that were given before these lines were kept have none.
- If an admin asks to disable someone whom a treasurer already has, that makes no line, but it then takes an admin to enable them.
- An invitee whose name already repeats can only be invited again under a name that's free. Anyone else's can be saved as it is, unless it's blank once cleaned, or corrected to one that's free, but not just to other capitals.
- An admin whom the server's settings add is named by ADMIN_NAME, cleaned, or "Admin" if that's blank. If that's taken, the first free number from 2 goes after it, and the name is cut to keep within 100 characters. The server doesn't start with a longer ADMIN_NAME. It never renames an admin who is already there.
