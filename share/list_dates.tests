test "any date reads back in each way of writing it, whatever time follows" (date: Date) {
  (year, mark, width) = (date.year.zero_pad(4), each("/", "."), each(1, 2))
  (month, day) = (date.month.zero_pad(width), date.day.zero_pad(width))
  for clock in [
    "",
    " 15:00",
    "T23:59:59-08:00",
    ", 3:00\u{202f}PM",
    "\u{a0}3 pm",
    " 9.30",
    " 9h30",
  ] {
    expect read_date("{day}{mark}{month}{mark}{year}{clock}", :day_first) == date
    expect read_date("{month}{mark}{day}{mark}{year}{clock}", :month_first) == date
    expect needs_order("{day}{mark}{month}{mark}{year}{clock}")
    expect [none, some(DateOrder.day_first), some(DateOrder.month_first)].all(order => {
      read_date("{date}{clock}", order) == date
    })

    expect not needs_order("{date}{clock}")
  }
}

test "the order is never guessed" {
  expect read_date("13/03/2027", :month_first) is none and read_date("13/03/2027", none) is none
  expect read_date("03/13/2027", :day_first) is none
}

test "anything else isn't a date" {
  cell = each(
    "",
    "soon",
    "46447",
    "2027-02-30",
    "29.02.2027",
    "0/3/2027",
    "1/3/27",
    "1/3/20271",
    "001/3/2027",
    "2027/03/01",
    "01-03-2027",
    "1/3.2027",
    "1/3/2027/4",
    "-1/3/2027",
    "2027-03-01 tbc",
    "2027-03-01 2027-03-04",
    "2027-03-01 3 nights",
    "2027-03-0115:00",
    "１/3/2027",
  )

  expect read_date(cell, each(DateOrder.all)) is none and not needs_order(cell)
}

test "no cell is a panic" (cell: Text) { _ = needs_order(cell) }
