// Withdraws the facts that the editors have set aside. The rest of the program then works on what
// remains, and only the register's <entry> looks at what was submitted.
import ./dates { Date }
import ./elements { Invalid }
import ./entries { Entry, Sex }
import ./names { Name }

// The values that an answer quotes.
pub data Facts { name: Name, sex: Sex?, born: Date?, died: Date? }

pub data SetAside { entry: Size, facts: Facts }

// Whether `remaining` is the entry at `at` as it was submitted, less just what's set aside.
pub spec fn is_remainder(remaining: Entry, submitted: Entry, at: Int, answers: [SetAside]) -> Bool {
  drops_hangul = any each in answers { each.entry == at and each.facts.name.hangul is not none }
  drops_hanja = any each in answers { each.entry == at and each.facts.name.hanja is not none }
  drops_sex = any each in answers { each.entry == at and each.facts.sex is not none }
  drops_born = any each in answers { each.entry == at and each.facts.born is not none }
  drops_died = any each in answers { each.entry == at and each.facts.died is not none }
  remaining == Entry {
    ..submitted,
    name: Name {
      hangul: if drops_hangul { none } else { submitted.name.hangul },
      hanja: if drops_hanja { none } else { submitted.name.hanja },
    },
    sex: if drops_sex { none } else { submitted.sex },
    born: if drops_born { none } else { submitted.born },
    died: if drops_died { none } else { submitted.died },
  }
}

// Fails if an answer quotes a value that its entry doesn't give.
pub fn withdraw(edit all: List<Entry>, answers: [SetAside]) {
  claim succeeds or not answers.is_empty()
  claim all.size == (old all).size
  claim if succeeds {
    every at, submitted in old all { is_remainder(all[at], submitted, at, answers) }
  }

  for answer in answers { check_quotes(all[answer.entry], answer.facts) }
  for answer in answers { remove(edit all[answer.entry], answer.facts) }
}

fn remove(edit entry: Entry, facts: Facts) {
  if facts.name.hangul is not none { entry.name.hangul = none }
  if facts.name.hanja is not none { entry.name.hanja = none }
  if facts.sex is not none { entry.sex = none }
  if facts.born is not none { entry.born = none }
  if facts.died is not none { entry.died = none }
}

// After a resubmission, the answer may be about a value that has been corrected since.
fn check_quotes(entry: Entry, facts: Facts) {
  if facts.name.hangul is some(quoted) and entry.name.hangul?.key != quoted.key {
    fail misquoted(entry, "hangul", quoted.written, entry.name.hangul?.written)
  }

  if facts.name.hanja is some(quoted) and entry.name.hanja?.key != quoted.key {
    fail misquoted(entry, "hanja", quoted.written, entry.name.hanja?.written)
  }

  if facts.sex is some(quoted) and entry.sex != quoted {
    fail misquoted(entry, "sex", quoted.name, entry.sex?.name)
  }

  if facts.born is some(quoted) and not is_quoted(entry.born, quoted) {
    fail misquoted(entry, "born", quoted.written, entry.born?.written)
  }

  if facts.died is some(quoted) and not is_quoted(entry.died, quoted) {
    fail misquoted(entry, "died", quoted.written, entry.died?.written)
  }
}

// 1825-3 and 1825-03 are one value.
fn is_quoted(given: Date?, quoted: Date) -> Bool {
  given is some(date) and Date { ..date, written: quoted.written } == quoted
}

fn misquoted(entry: Entry, attribute: Str, quoted: Str, given: Str?) -> Invalid {
  now = if given is some(value) { "\"{value}\"" } else { "none" }
  Invalid {
    reason: "an answer sets aside {attribute}=\"{quoted}\" for {entry.full_id()}, but that entry gives {now}",
  }
}
