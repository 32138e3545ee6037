fn date(written: Str) -> Date { Date.parse(written) else panic("a test's date is bad") }

// Whether two dates are the same day, and whether they contradict each other.
fn comparison(first: Str, second: Str) -> (Bool, Bool) {
  expect date(first).is_same_day(date(second)) == date(second).is_same_day(date(first))
  expect date(first).contradicts(date(second)) == date(second).contradicts(date(first))
  (date(first).is_same_day(date(second)), date(first).contradicts(date(second)))
}

test comparison {
  "1850-03-02", "1850-3-2"                => (true, false)
  "lunar 1850-02-30", "lunar 1850-02-30"  => (true, false)
  "1850", "1850"                          => (false, false)
  "1850-03", "1850-03-02"                 => (false, false)
  "1850", "1851"                          => (false, true)
  "57", "-57"                             => (false, true)
  "1850-03", "1850-04-02"                 => (false, true)
  "1850-03-02", "1850-03-03"              => (false, true)
  "lunar 1851-08-02", "lunar 1851-08L-02" => (false, true)
  "lunar 1850-03-02", "1850-03-02"        => (false, false)
  "lunar 1850-12-20", "1851-01-21"        => (false, false)
  "lunar 1850", "1849"                    => (false, true)
  "lunar 1850", "1852"                    => (false, true)
  "lunar -1-12-20", "1-01-21"             => (false, false)
  "lunar -2", "1"                         => (false, true)
  "lunar 1", "-1"                         => (false, true)
}

test "dates that can't exist are refused" {
  written = each(
    "",
    "-",
    "0",
    "lunar",
    "1850-",
    "18500302",
    "1850-13",
    "1850-02-30",
    "1850-03L",
    "1850-03-02-01",
    "lunar 1850-00",
    "lunar 1850-13",
    "lunar 1850-03-00",
    "lunar 1850-03-31",
    "1850-+3",
    "1850-03-99999999999999999999",
    "경술",
  )

  expect Date.parse(written) is none
}

test "a date keeps its text" (written: Text) {
  expect (Date.parse(written)?.written else written) == written
}
