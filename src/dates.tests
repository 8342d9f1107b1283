test "a year may stand alone, or be followed by a dash or a dot" {
  expect first_part_is_year(each("1987", "2027", "2019-05", "2019.05.01"))
  expect not first_part_is_year(each("101", "1099", "2019B", "20190", ""))
}

test "a day with a short year is written like a date, and so are any eight digits" {
  expect is_written_like_date(each("1-1-00", "31-12-99", "-12-31-23", "99999999"))
  expect not is_written_like_date(
    each("13-13-23", "12-32-23", "0-1-23", "1-2-3", "1-2-101", "1234567")
  )
}

test "a fiscal period is Q1 to Q4, or FY with two digits or four" {
  expect is_fiscal_period(each("Q1", "Q4", "FY07", "FY2019"))
  expect not is_fiscal_period(each("Q0", "Q5", "Q11", "1Q", "FY1", "FY201", "FY19A", "FY1-9"))
}

test "a number up to 12 may be a date under a year, and the other kinds may be anywhere" {
  expect may_be_date(each("2019", "05-2019", "Q1", "201905"), [])
  expect may_be_date(each("5", "12"), ["2019"])
  expect not may_be_date("5", ["101"])
  expect not may_be_date(each("13", "4B", "011519"), ["2019"])
}
