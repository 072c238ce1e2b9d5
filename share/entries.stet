// What people type into the books. A form shows the message that follows each `where`.
import time
import ./money { Amounts, DollarAmount, Naira, NairaAmount }

// A slip in the year would put an entry before all the others, and so change what they cost.
pub type Day = time.Date where it.year >= 2000, "Check the year."

pub type Note = Text where it.char_count() <= 200, "Keep this to 200 characters."

// One remittance. `dollars` is all that left Houston, with the fees, and `naira` is what arrived.
pub data Transfer { sent_on: Day, dollars: DollarAmount, naira: NairaAmount, note: Note }

pub fn Transfer.amounts(self) -> Amounts { Amounts { naira: @naira, dollars: @dollars } }

pub fn Transfer.rate(self) -> Naira { money.rate(@dollars, @naira) }

pub type Words = Text
  where not it.is_blank() and it.char_count() <= 100, "Fill this in, with up to 100 characters."

pub table Category | title: Str {
  materials        | "Materials"
  labor            | "Labor"
  transport        | "Transport"
  equipment        | "Equipment hire"
  fees             | "Permits and fees"
  other            | "Other"
}

// One expense, as the committee reports it.
pub data Purchase {
  paid_on: Day,
  naira: NairaAmount,
  description: Words,
  payee: Words,
  category: Category,
}

pub type Reason = Text
  where not it.is_blank() and it.char_count() <= 500, "Say why, in up to 500 characters."
