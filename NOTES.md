# Notes

## Open questions
1. **In what order do expenses draw on the money?** The brief says that each takes the oldest money left, but not which expense goes first. Here they go by the day that they were paid, so the order in which the treasurer accepts them makes no difference. The price is that a late receipt can move later expenses to newer money, and so change dollar costs that members have already seen. The treasurer's screen says so before they accept one, but the acceptance isn't stopped if another officer has only just changed that.
2. **May an expense be older than the money that pays for it?** Here it may, since committees buy on credit. Its page says so.
3. **May the treasurer enter expenses?** Here they may, as when a receipt comes by WhatsApp. Another treasurer or an admin then has to accept it.
4. **Is "nobody accepts their own" about people or accounts?** Here it's accounts, so an admin can invite a second address of their own, under any name, and accept its expenses. Two accounts may even have the same name, and members can't see who has which role. Giving a role could need a second officer, or go in the history. Settle this before a release.
5. **May one admin shut out another?** Here they may, with no record in the history, and a treasurer can enable a member whom an admin disabled. Otherwise, removing an admin who has left would take a second admin, or whoever runs the server.
6. **Should a receipt that members have seen be kept?** Here, once its acceptance is taken back, whoever entered it can replace the receipt or withdraw the expense, and the old file is deleted. The history could keep it.
7. **Should members get a receipt just as it came?** Here they do, with its file's name and any location that's in a photo. Stripping those would alter the evidence.
8. **May members tell that an accepted expense was once changed or returned?** No screen shows it, but their browsers are sent its revision, which counts its changes. It could be left out for them.
9. **How much may one person upload?** There's no limit but the disk, so one committee account can fill it, and then nobody can add a receipt. A quota needs a figure for the largest honest use.

## Rules that always hold
### Who may see and do what
Each role may also do all that the ones above it may.

| Who | May |
|-|-|
| A visitor | Sign in, and nothing else. Nobody joins without an invitation |
| A member | See the remittances, the accepted expenses with their receipts, what's unexplained, and the history of those |
| The committee | Hand in expenses, correct or withdraw their own, and see everyone's waiting and returned ones |
| A treasurer | Record, correct and remove remittances. Accept or return expenses, and take back an acceptance. Name the project. Invite members, and disable or enable members and the committee |
| An admin | Give out roles, and disable anyone else |

### The money
- Each accepted expense is paid from the oldest money left, at the rate that this money really got.
- An expense that spans remittances is split between them, and its parts add up to it exactly.
- A fully spent remittance accounts for exactly its dollars, to the cent.
- Accepted spending never exceeds the naira received, even when a remittance is corrected or removed.

### The people
- Nobody accepts an expense that they entered.
- Only the person who entered an expense can change what it says, and nobody can while it's accepted.
- A returned expense can't be accepted until whoever entered it has handed it in again.
- Whoever accepts, returns, corrects or withdraws an expense, or attaches its receipt, does so to the version that they saw. If it has changed since, nothing is saved.
- Members never see an expense that's waiting or returned, or why it was returned. If they had seen it accepted, the history keeps that, and why it was taken back.
- Every change to a remittance or an expense goes in the history as what it was, under the name of whoever made it. The history is never rewritten, and nor is a name that's on it.

## Other rules
- A remittance's dollars are all that left the union's account, so fees count toward its rate.
- Remittances sent on the same day go in the order that they were recorded, and expenses paid on the same day in the order that they were first handed in.
- A date can't be later than today in Nigeria, or earlier than 2000.
- A remittance is at most $10 million, and any amount of naira at most ₦100 billion. Amounts go to the cent and the kobo, and are above zero.
- Remittances are numbered by date, so recording an older one renumbers those after it.
- A part's dollar cost can be a cent away from its own nearest cent, since it's each remittance's running total that's rounded.
- An expense that's more than the money left can be handed in, but waits until more has arrived.
- The Review screen shows 40 waiting expenses to a page, oldest first. Its total is for all of them.
- Any correction, or a new receipt, hands a returned expense in again. If whoever entered it has left, it stays returned, and someone else can enter it afresh.
- Members can read the reason for correcting or removing a remittance, and for taking back an acceptance.
- An expense has at most one receipt, a picture or a PDF of up to 10 MB. It can be accepted without one. Files that are dropped together are all refused.
- The treasurer is warned, but not stopped, if an expense has the same date and amount as another that's waiting or accepted, or if a rate is more than a quarter away from the latest other remittance's.
- People can't change their own names, since those are on the history. Nor can an officer, once that person has joined.
- Inviting someone again, before they've joined, sends a new link and corrects their name. It only changes their role if an admin does it.
