import server/scenarios { anonymous }
import ./helpers { accept, hand_in, ngozi_the_member, purchase, tell_story }
import ./main { play }

test "the spreadsheet's rows add up to each remittance" with scenarios {
  play(() => {
    _ = tell_story()
    expect ngozi_the_member().get("/books.csv").body.replace("\u{feff}", "").lines() == [
      "Remittance,Sent,Paid,Expense,Paid to,Category,Naira,Dollars",
      "1,2027-01-04,2027-01-10,Cement,Okafor & Sons,Materials,1000000.00,666.67",
      "1,2027-01-04,2027-02-05,Masons,Eze's crew,Labor,500000.00,333.33",
      "2,2027-02-01,2027-02-05,Masons,Eze's crew,Labor,400000.00,250.00",
      "2,2027-02-01,2027-02-10,Haulage,Musa,Transport,240000.00,150.00",
      "2,2027-02-01,,,,Unexplained,2560000.00,1600.00",
      "3,2027-02-20,,,,Unexplained,700000.00,500.00",
    ]
    expect anonymous().get("/books.csv").status() == 401
  })
}

test "an expense's words can't run as a formula" with scenarios {
  play(() => {
    story = tell_story()
    accept(story.ada, hand_in(story.obi, purchase("2027-02-11", 5, "=1+1")))
    expect story.ada.get("/books.csv").contains("'=1+1")
  })
}
