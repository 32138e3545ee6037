fn date(written: Str) -> Date { Date.parse(written) else panic("a test's date is bad") }

// Whether two dates are the same day, and whether they contradict each other.
fn comparison(first: Str, second: Str) -> (Bool, Bool) {
  expect date(first).is_same_day(date(second)) == date(second).is_same_day(date(first))
  expect date(first).contradicts(date(second)) == date(second).contradicts(date(first))
  (date(first).is_same_day(date(second)), date(first).contradicts(date(second)))
}

test comparison {
  "1850-03-02", "1850-3-2"                => (true, false)
  "lunar 1850-02-30", "lunar 1850-02-30"  => (true, false)
  "1850", "1850"                          => (false, false)
  "1850-03", "1850-03-02"                 => (false, false)
  "1850", "1851"                          => (false, true)
  "57", "-57"                             => (false, true)
  "1850-03", "1850-04-02"                 => (false, true)
  "1850-03-02", "1850-03-03"              => (false, true)
  "lunar 1851-08-02", "lunar 1851-08L-02" => (false, true)
  "lunar 1850-03-02", "1850-03-02"        => (false, false)
  "lunar 1850-12-20", "1851-01-21"        => (false, false)
  "lunar 1850", "1849"                    => (false, true)
  "lunar 1850", "1852"                    => (false, true)
  "lunar 1820-01-02", "1821-12-20"        => (false, true)
  "lunar 1823-03", "1823-06-01"           => (false, true)
  "lunar 1825-03", "1825-02-28"           => (false, true)
  "lunar 1822-03L-10", "1822-05-01"       => (false, false)
  "lunar 1822-03L-10", "1822-06"          => (false, true)
  "lunar 1827", "1828-02"                 => (false, false)
  "lunar 1827", "1828-03"                 => (false, true)
  "lunar 1827-10", "1828"                 => (false, true)
  "lunar 1827-11", "1828"                 => (false, false)
  "lunar -1-12", "1-03"                   => (false, true)
  "lunar -1-12-20", "1-01-21"             => (false, false)
  "lunar -2", "1"                         => (false, true)
  "lunar 1", "-1"                         => (false, true)
}

test "one real day, written in each calendar, is in no order and no contradiction" {
  (lunar, solar) = each(
    ("lunar 1895-11-17", "1896-01-01"),
    ("lunar 1984-10L-01", "1984-11-23"),
    ("lunar 1984-12-12", "1985-02-01"),
    ("lunar 1985-01-15", "1985-03-06"),
    ("lunar 2020-01-01", "2020-01-25"),
    ("lunar 2023-02L-29", "2023-04-19"),
  )

  expect comparison(lunar, solar) == (false, false) and order(lunar, solar) == (false, false)
}

// Whether the first is surely before the second, and whether it's surely after.
fn order(first: Str, second: Str) -> (Bool, Bool) {
  (date(first).is_surely_before(date(second)), date(second).is_surely_before(date(first)))
}

test order {
  "lunar 1820-01-25", "1820-03-31" => (false, false)
  "lunar 1820-01-25", "1820-04-01" => (true, false)
  "lunar 1820-03", "1820-02-28"    => (false, true)
  "lunar 1820-10", "1821"          => (true, false)
  "lunar 1820", "1821-02"          => (false, false)
  "lunar 1820", "1821-03"          => (true, false)
  "lunar 1820", "1820-01"          => (false, false)
  "lunar -1-10", "1"               => (true, false)
}

test "dates that can't exist are refused" {
  written = each(
    "",
    "-",
    "0",
    "lunar",
    "1850-",
    "18500302",
    "1850-13",
    "1850-02-30",
    "1850-03L",
    "1850-03-02-01",
    "lunar 1850-00",
    "lunar 1850-13",
    "lunar 1850-03-00",
    "lunar 1850-03-31",
    "1850-+3",
    "1850-03-99999999999999999999",
    "경술",
  )

  expect Date.parse(written) is none
}

test "a date keeps its text" (written: Text) {
  expect (Date.parse(written)?.written else written) == written
}
