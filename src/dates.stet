// Which numbers in a folder's name may be dates, and so aren't taken for apartments unasked.
import ./tokens { unsigned }

// The whole rule, which takes in 2019, 05-2019, Q1, 201905 and the 5 in 2019/5. `above` has the
// numbers in the name of the folder's parent.
pub fn may_be_date(number: Str, above: [Text]) -> Bool {
  if first_part_is_year(number) or is_written_like_date(number) or is_fiscal_period(number) {
    return true
  }

  digits = unsigned(number)
  value = digits.parse_digits(10) else return false
  if digits.size >= 6 { return is_year(digits[..4]) }
  value <= 12 and above.any(other => first_part_is_year(other))
}

fn is_year(digits: Str) -> Bool {
  digits.size == 4 and digits.parse_digits(10) is some(n) and 1900 <= n <= 2099
}

// Parts end at a dash or a dot, so this holds for 2019 and 2019-05, but not for 2019B.
pub fn first_part_is_year(number: Str) -> Bool {
  is_year(unsigned(number).split_in(ascii_set("-.")).first() else return false)
}

// Whether a number has any eight digits in a row, has a year and other digits, or is a short date.
// It needn't be a real one: 4-2019 may be an apartment, a month, or apartment 4 in that year.
pub fn is_written_like_date(number: Str) -> Bool {
  runs = number.split_in(ascii_set_where(c => not c.is_digit())).filter(run => not run.is_empty())
  runs.any(run => run.size == 8 or (runs.size > 1 and is_year(run))) or is_short_date(number)
}

// Whether a number is a month and a day, in either order, and then a year, as 12-31-23 is.
fn is_short_date(number: Str) -> Bool {
  parts = unsigned(number).split('-').list()
  if parts.size != 3 or parts[2].size != 2 or parts.any(part => part.size > 2) { return false }
  [first, second, _] = parts.filter_map(part => part.parse_digits(10)) else return false
  1 <= min(first, second) <= 12 and max(first, second) <= 31
}

// Whether a number is a quarter or a fiscal year, such as Q1, FY19 or FY2019.
pub fn is_fiscal_period(number: Str) -> Bool {
  if number is "Q1" | "Q2" | "Q3" | "Q4" { return true }
  year = number.strip_prefix("FY") else return false
  year.size is 2 | 4 and year.parse_digits(10) is not none
}
