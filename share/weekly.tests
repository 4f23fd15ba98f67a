fn dates(first: Str, weeks: Weeks) -> Text? {
  first_day = time.Date.parse(first) else panic("it's a date")
  Weekly { first_day, weeks }.days().map(days => days.map(day => "{day}").join(" "))
}

expect dates("2027-03-09", 1) == "2027-03-09"
expect dates("2027-03-09", 4) == "2027-03-09 2027-03-16 2027-03-23 2027-03-30"
expect dates("2028-02-22", 3) == "2028-02-22 2028-02-29 2028-03-07"
expect dates("2099-12-17", 3) == "2099-12-17 2099-12-24 2099-12-31"
expect dates("2099-12-18", 3) is none
expect dates("2000-01-01", 2) == "2000-01-01 2000-01-08"
expect dates("1999-12-31", 2) is none
expect dates("9999-12-31", 12) is none
