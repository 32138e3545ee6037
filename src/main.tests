// These tests run the real main, and the real ElementTree, on a simulated machine.
import server/scenarios {
  CommandResult, check_all_or_nothing, check_concurrent, run_command, write_file,
}
import ./families

fn with_tool(scene: fn()) {
  people =
    `<person id="a" hangul="재문" generation="1"/><person id="b" hangul="민수" birth-parent="a"/>`
  files: List<(Str, [u8])> = [
    ("table.xml", families.lineage_xml),
    ("east.xml", "<submission branch='동파'>{people}</submission>"),
    ("west.xml", "<submission branch='서파'>{people}</submission>"),
  ]

  scenarios.run(main, autostart: false, files: files, scene)
}

const merge = "--table table.xml --out draft east.xml"

fn refused(exit_code: Int, message: Str) -> CommandResult {
  CommandResult { exit_code, stderr: "lineage-merge: {message}\n" }
}

test "two branches are merged, and each gets a letter" with scenarios {
  with_tool(() => {
    expect run_command("{merge} west.xml")
      == CommandResult { stdout: "entries: 5\npeople: 2\nwithout a generation: 0\nqueries: 2\n" }
    for branch in ["동파", "서파"] {
      expect (scenarios.read_file("draft/queries/{branch}.txt") else "").contains(
        "1. 민수 [your b]"
      )
    }

    expect (scenarios.read_file("draft/register.xml") else "").contains(
      `<person id="동파/b" hangul="민수" generation="2" table="departs">`
    )
  })
}

test "bad input is reported with its file, and nothing is written" with scenarios {
  with_tool(() => {
    write_file("cut.xml", "<submission>")
    write_file("own.xml", "<submission branch='association'/>")
    write_file("capital.xml", "<submission branch='Association'/>")
    expect run_command("{merge} cut.xml")
      == refused(1, "cut.xml: no element found: line 1, column 12")
    expect run_command("{merge} east.xml")
      == refused(1, `east.xml: the branch name "동파" is already in use`)
    expect run_command("{merge} own.xml")
      == refused(1, `own.xml: the branch name "association" is already in use`)
    expect run_command("{merge} capital.xml")
      == refused(1, `capital.xml: the branch name "Association" is already in use`)
    expect run_command("{merge} table.xml")
      == refused(1, "table.xml: expected <submission>, but found <lineage>")
    expect run_command("{merge} north.xml") == refused(2, "north.xml: no such file or folder")
    expect run_command("--table table.xml --out draft").exit_code == 2
    expect scenarios.read_file("draft/register.xml") is none
  })
}

test "a branch gets its letter, unless its name is refused as it's read" with scenarios {
  branch = each("a", "파", ".", ":*?").repeat(each(1, 2, 83, 84, 251, 252))
  with_tool(() => {
    write_file("north.xml", "<submission branch='{branch}'/>")
    fits = "{branch}.txt".size <= 255
    expect run_command("{merge} north.xml").exit_code == if fits { 0 } else { 1 }
    if fits {
      expect scenarios.read_file("draft/queries/{branch}.txt") is not none
    }
  })
}

test "an earlier draft or an input is never overwritten" with scenarios {
  with_tool(() => {
    expect run_command(merge).exit_code == 0
    before = scenarios.read_file("draft/register.xml")
    expect run_command("{merge} west.xml") == refused(3, "couldn't create draft: it already exists")
    expect scenarios.read_file("draft/register.xml") == before
    expect run_command("--table table.xml --out east.xml east.xml").exit_code == 3
  })
}

test "a folder that has only a register in it is left alone" with scenarios {
  with_tool(() => {
    write_file("draft/register.xml", "<register/>\n")
    expect run_command("{merge} west.xml") == refused(3, "couldn't create draft: it already exists")
    expect scenarios.read_file("draft/register.xml") == "<register/>\n"
  })
}

test "whatever fails, the folder is whole or missing" with scenarios {
  with_tool(() => check_all_or_nothing(merge))
}

test "two runs never mix their files" with scenarios {
  with_tool(() => check_concurrent(merge, "{merge} west.xml", busy: ["in progress"]))
}

const examples = embed "../examples/"

test "the examples give the files in both drafts, in either order" with scenarios {
  inputs = examples.filter(((name, _)) => not name.contains("draft/"))
  scenarios.run(main, autostart: false, files: inputs, () => {
    order = each("east.xml west.xml", "west.xml east.xml")
    expect run_command("--table lineage.xml --out draft {order}")
      == CommandResult { stdout: "entries: 17\npeople: 13\nwithout a generation: 1\nqueries: 5\n" }

    expect run_command("--table lineage.xml --answers answers.xml --out next-draft {order}")
      == counts(17, 11, 0)

    expect examples.size == inputs.size + 6
    for (name, contents) in examples { expect scenarios.read_file(name) == contents.utf8() }
  })
}

// The association's file, with the syllables up to the `last` generation.
fn table_up_to(last: Int, attributes: Str = "", founder_born: Str = "1790") -> Text {
  syllables: List<Str> = [
    `<syllable generation="2" position="first" hangul="종" hanja="鍾"/>`,
    `<syllable generation="3" position="last" hangul="수" hanja="洙"/>`,
    `<syllable generation="4" position="first" hangul="상" hanja="相"/>`,
  ]

  """
    <lineage name="해솔 한씨" {attributes}>
      <founder hangul="재문" hanja="在文" born="{founder_born}"/>
      {syllables[..last - 1].join("")}
    </lineage>
    """
}

const founder = "f 재문/在文 generation=1"

// Submissions from A, B and so on, which each list the founder before these people.
fn with_founder(branches: [Str]) -> List<Text> {
  List.filled_by(
    branches.size,
    at => families.submission_xml(families.branch_name(at), "{founder}; {branches[at]}"),
  )
}

fn east(people: Str) -> Text { families.submission_xml("동파", people) }
fn west(people: Str) -> Text { families.submission_xml("서파", people) }

// Merges these submissions, and checks that a register is written just if the run succeeds.
fn expect_run(table: Str, branches: [Text], expected: CommandResult, answers: Str? = none) {
  scenarios.run(main, autostart: false, () => {
    write_file("table.xml", table)
    var command = "--table table.xml --out draft"
    for at, submission in branches {
      write_file("branch{at}.xml", submission)
      command += " branch{at}.xml"
    }

    if answers is some(given) {
      write_file("answers.xml", families.answers_xml(given))
      command += " --answers answers.xml"
    }

    expect run_command(command) == expected
    expect (scenarios.read_file("draft/register.xml") is none) == (expected.exit_code != 0)
  })
}

fn counts(entries: Int, people: Int, asked: Int, unnumbered: Int = 0) -> CommandResult {
  CommandResult {
    stdout: "entries: {entries}\npeople: {people}\nwithout a generation: {unnumbered}\nqueries: {asked}\n",
  }
}

test "a father and a son who share only their names with another branch's stay apart"
    with scenarios {
  branches = [
    east("{founder}; 2 종태/鍾泰 birth-parent=f; 3 민수/民洙 birth-parent=2"),
    west("1 종태/鍾泰; 2 민수/民洙 birth-parent=1"),
  ]

  expect_run(table_up_to(4), branches, counts(6, 5, 1, unnumbered: 2))
}

test "an entry that fits two brothers is asked about with each" with scenarios {
  branches = [
    east("{founder}; 2 종수/鍾洙 birth-parent=f; 3 종수/鍾秀 birth-parent=f"),
    west("{founder}; 2 종수 birth-parent=f"),
  ]

  expect_run(table_up_to(4), branches, counts(6, 4, 4))
}

test "a son whom each branch writes in another script is asked about" with scenarios {
  branches = [east("{founder}; 2 종태 birth-parent=f"), west("{founder}; 2 /鍾泰 birth-parent=f")]
  expect_run(table_up_to(4), branches, counts(5, 3, 2))
}

test "a disputed line leaves a man and his son unnumbered" with scenarios {
  son = "상호/相浩 born=1870-03-02"
  by_birth = """
    {founder}; 2 종태/鍾泰 birth-parent=f; 3 민수/民洙 birth-parent=2
    4 {son} line=birth birth-parent=3
    """

  by_adoption = """
    {founder}; 2 종민/鍾敏 birth-parent=f
    3 {son} line=adoptive adoptive-parent=2; 4 영길/永吉 birth-parent=3
    """

  expect_run(table_up_to(4), [east(by_birth), west(by_adoption)], counts(9, 6, 2, unnumbered: 2))
}

test "a disputed founder leaves both branches unnumbered" with scenarios {
  branches = [
    east("{founder} born=1790; 2 종태/鍾泰 birth-parent=f"),
    west("{founder} born=1792; 2 종민/鍾敏 birth-parent=f"),
  ]

  expect_run(table_up_to(4, founder_born: ""), branches, counts(5, 5, 8, unnumbered: 4))
}

test "unnamed children are asked about, unless a child of their own joins them" with scenarios {
  daughter = "a /女 birth-parent=f"
  father = "a 미상 birth-parent=f; b 민수 birth-parent=a born=1843-05-06"
  (family, expected) = each((daughter, counts(5, 3, 2)), (father, counts(7, 3, 0)))
  expect_run(table_up_to(3), with_founder([family, family]), expected)
}

test "two daughters who are written 녀(女) stay apart, and both branches are asked" with scenarios {
  daughter = "a 녀/女 sex=female birth-parent=f"
  expect_run(table_up_to(3), with_founder([daughter, daughter]), counts(5, 3, 2))
}

// The founder's four sons, with these dates of birth.
fn sons(births: [Str]) -> Text {
  names: List<Str> = ["종수", "종태", "종민", "종원"]
  List.filled_by(names.size, at => "s{at} {names[at]} birth-parent=f born={births[at]}").join(";")
}

test "sons are asked about if no month fits both calendars" with scenarios {
  lunar = sons(["lunar_1820-01-02", "lunar_1823-03", "lunar_1825-03", "lunar_1827"])
  solar = sons(["1821-12-20", "1823-06-01", "1825-02-28", "1828-03"])
  expect_run(table_up_to(3), with_founder([lunar, solar]), counts(11, 9, 8))
}

test "sons are merged if a month fits both calendars" with scenarios {
  lunar = sons(["lunar_1820-12-29", "lunar_1822-03L-10", "lunar_1825-03-02", "lunar_1827"])
  solar = sons(["1821-02-01", "1822-05-01", "1825-03-02", "1828-02"])
  expect_run(table_up_to(3), with_founder([lunar, solar]), counts(11, 5, 0))
}

test "variant hanja are asked about, and twins aren't" with scenarios {
  elder = "birth-parent=f born=1815-03-02"
  twin = "birth-parent=f born=1819-07-08"
  expect_run(
    table_up_to(3),
    with_founder([
      "a /鍾泰 {elder}; b 종민 {twin}; c 종원 {twin}",
      "a /鐘泰 {elder}; b 종민 {twin}",
    ]),
    counts(8, 5, 3),
  )
}

test "a child whom one branch lists twice, in two spellings, is asked about" with scenarios {
  birth = "born=1815-03-02 birth-parent=f"
  (family, entries) = each(
    ("2 종렬 birth-parent=f; 3 종열 birth-parent=f", 4),
    ("2 종렬 {birth}; 3 종열 {birth}", 4),
    ("2 종렬 {birth}; 3 /鍾烈 {birth}; 4 종태 birth-parent=f", 5),
  )

  (answers, expected) = each(
    ("", counts(entries, entries - 1, 1)),
    ("different A/2 with=A/3", counts(entries, entries - 1, 0)),
    ("same A/2 with=A/3", counts(entries, entries - 2, 0)),
  )

  expect_run(table_up_to(3), with_founder([family]), expected, answers)
}

test "impossible dates are asked about, and unlikely ones aren't" with scenarios {
  family = """
    a 종수 birth-parent=f born=1715 died=1700
    b 종태 birth-parent=f born=1820-03-02 died=lunar_1820-01-25
    c 민수 adoptive-parent=b line=adoptive born=1818
    """

  expect_run(table_up_to(3), with_founder([family]), counts(5, 4, 2))
}

test "a table that's for sons raises no query about a daughter" with scenarios {
  expect_run(
    table_up_to(3, "table-for='sons'"),
    with_founder([
      "a 순이 sex=female birth-parent=f; b 영호 birth-parent=f",
      "a 순이 birth-parent=f",
    ]),
    counts(6, 3, 1),
  )
}

test "a table that's for anyone but sons or everyone is refused" with scenarios {
  expect_run(
    table_up_to(3, "table-for='men'"),
    with_founder(["a 종수"]),
    refused(1, `table.xml: <lineage name="해솔 한씨">: table-for="men" should be sons or everyone`),
  )
}

test "a file of answers is read like the others" with scenarios {
  with_tool(() => {
    write_file("unknown.xml", families.answers_xml("confirm 남파/b about=name"))
    expect run_command("{merge} --answers none.xml")
      == refused(2, "none.xml: no such file or folder")
    expect run_command("{merge} --answers table.xml")
      == refused(1, "table.xml: expected <answers>, but found <lineage>")
    expect run_command("{merge} --answers unknown.xml")
      == refused(1, "an answer names 남파/b, but there's no such entry")
    expect scenarios.read_file("draft/register.xml") is none
  })
}

test "an option that's given twice is refused, even with the same value" with scenarios {
  (option, value) = each(
    ("--answers", "more.xml"),
    ("--answers", "answers.xml"),
    ("--table", "table.xml"),
    ("--out", "other"),
    ("--out", "draft"),
  )

  again = "{option}{each(" ", "=")}{value}"
  once = "--answers answers.xml {merge} west.xml"
  command = each("{again} {once}", "{once} {again}")
  with_tool(() => {
    write_file("answers.xml", families.answers_xml("different 동파/b with=서파/b"))
    write_file("more.xml", "<answers/>")
    outcome = run_command(command)
    expect outcome.exit_code == 2 and outcome.stdout == ""
    expect outcome.stderr.contains("{option} was given twice")
    for folder in ["draft", "other"] { expect scenarios.read_file("{folder}/register.xml") is none }
  })
}

test "what's confirmed isn't asked again" with scenarios {
  family = """
    {founder} birth-parent=0; 0 영길 born=1760; 2 영호 birth-parent=f
    3 종수 birth-parent=f born=1720 died=1710; 4 종태 birth-parent=f generation=3
    5 민수 birth-parent=4 generation=4; 6 철민 birth-parent=f
    """

  answers = """
    confirm A/0 about=ancestor; confirm A/2 about=name; confirm A/3 about=dates
    confirm A/4 about=generation; confirm A/6 about=dates
    """

  branches = [
    families.submission_xml("A", family),
    families.submission_xml("B", "{founder}; 2 영호 birth-parent=f"),
  ]

  expect_run(table_up_to(3), branches, counts(10, 7, 1, unnumbered: 1), answers)
}

test "an entry that fits two different people is asked about with each" with scenarios {
  son = "2 종수 birth-parent=f"
  expect_run(
    table_up_to(3),
    with_founder([
      "{son}; 3 종원 birth-parent=f born=1823",
      "{son}; 3 종원 birth-parent=f born=1825",
      son,
    ]),
    counts(9, 6, 4),
    "different A/2 with=B/2; different B/3 with=A/3",
  )
}

test "an adopted son who's listed under both fathers is one person" with scenarios {
  family = """
    2 종태 birth-parent=f; 3 민수 birth-parent=2; 4 종민 birth-parent=f
    5 경수 birth-parent=3 line=birth; 6 경수 adoptive-parent=4; 7 상호 birth-parent=6 generation=4
    """

  expect_run(
    table_up_to(3),
    with_founder([family]),
    counts(8, 6, 0),
    "same A/5 with=A/6; line A/5 along=adoptive",
  )
}

test "a son whom one brother fathered and another adopted is asked about" with scenarios {
  branches: List<Str> = [
    "2 종태/鍾泰 birth-parent=f; 3 경수/慶洙 birth-parent=2",
    "2 종민/鍾敏 birth-parent=f; 3 경수/慶洙 born=1846 adoptive-parent=2",
  ]

  (answers, expected) = each(
    ("", counts(7, 5, 2)),
    ("different A/3 with=B/3", counts(7, 5, 0)),
    ("same A/3 with=B/3; line B/3 along=adoptive", counts(7, 4, 0)),
  )

  expect_run(table_up_to(3), with_founder(branches), expected, answers)
}

test "an adoption between cousins is asked about only with a year of birth" with scenarios {
  by_birth = """
    2 종태/鍾泰 birth-parent=f; 3 민수/民洙 birth-parent=2
    4 상호/相浩 born=1870 birth-parent=3; 5 상철/相哲 birth-parent=3
    """

  by_adoption = """
    2 종민/鍾敏 birth-parent=f; 3 영수/永洙 birth-parent=2
    4 상호/相浩 born=1870 adoptive-parent=3; 5 상철/相哲 adoptive-parent=3
    """

  expect_run(table_up_to(3), with_founder([by_birth, by_adoption]), counts(11, 9, 2))
}

test "a chain of answers that joins two years of birth is refused" with scenarios {
  son = "2 종원 birth-parent=f"
  expect_run(
    table_up_to(3),
    with_founder(["{son} born=1823", son, "{son} born=1825"]),
    refused(
      1,
      "the answers would make one person of A/2, B/2 and C/2, but A/2 and C/2 disagree on the date of birth",
    ),
    "same A/2 with=B/2; same B/2 with=C/2",
  )
}

test "answers that make a man his own grandfather are refused" with scenarios {
  expect_run(
    table_up_to(3),
    with_founder(["2 종수; 3 민수 birth-parent=2", "2 민수; 3 종수 birth-parent=2"]),
    refused(
      1,
      "the answers would make one person of A/3 and B/2, but that person would be their own ancestor, with A/2 and B/3 as one person",
    ),
    "same A/2 with=B/3; same A/3 with=B/2",
  )
}

test "a slip that's set aside no longer keeps a man and his sons apart" with scenarios {
  children = "3 민수/民洙 birth-parent=2 born=1850-03-02; 4 경수/慶洙 birth-parent=2"
  expect_run(
    table_up_to(3),
    with_founder([
      "2 종원/鍾元 birth-parent=f born=1823; {children}",
      "2 종원/鐘元 birth-parent=f born=1825; {children}",
    ]),
    counts(9, 4, 0),
    "set-aside B/2 hanja=鐘元 born=1825",
  )
}

test "unnamed people are joined by answers" with scenarios {
  rest = "2 /女 sex=female birth-parent=f; 4 민수 birth-parent=3"
  expect_run(
    table_up_to(3),
    with_founder(["{rest}; 3 미상 birth-parent=f", "{rest}; 3 종수 birth-parent=f"]),
    counts(9, 4, 0),
    "same A/2 with=B/2; same A/3 with=B/3; set-aside A/3 hangul=미상; same B/2 with=A/2",
  )
}

test "an answer about a value that has since been changed is refused" with scenarios {
  expect_run(
    table_up_to(3),
    with_founder(["2 종원 birth-parent=f born=1823", "2 종태 birth-parent=f born=1815"]),
    refused(1, `an answer sets aside born="1825" for B/2, but that entry gives "1815"`),
    "set-aside B/2 born=1825",
  )
}

const eastern = """
  f 재문/在文 generation=1; 2 종태/鍾泰 born=1815 birth-parent=f; 3 종민/鍾敏 birth-parent=f
  4 민수/民洙 born=1843 birth-parent=2
  """

const link_to_east = "link 서파/1 kind=birth parent=동파/2"

test "a branch that begins with its own first ancestor is placed by a link" with scenarios {
  (top, people) = each(("경수/慶洙 born=1846", 6), ("민수/民洙", 5))
  branches = [east(eastern), west("1 {top}; 2 상호/相浩 birth-parent=1")]
  expect_run(table_up_to(4), branches, counts(7, people, 0), link_to_east)
}

test "a link may name the association's founder, and may be repeated" with scenarios {
  link = "link 서파/1 kind=birth parent=association/founder"
  branch = west("1 종원/鍾元; 2 경수/慶洙 birth-parent=1")
  expect_run(table_up_to(4), [branch], counts(3, 3, 0), "{link}; {link}")
}

test "a line may be chosen along a link that a later answer gives" with scenarios {
  western = "1 재문/在文 generation=1; 2 종원/鍾元 birth-parent=1; 3 경수/慶洙 birth-parent=2"
  answers = "line 서파/3 along=adoptive; link 서파/3 kind=adoptive parent=동파/3"
  expect_run(table_up_to(4), [east(eastern), west(western)], counts(8, 6, 0), answers)
}

test "a linked entry's name and birth are asked about like any other's" with scenarios {
  branches = [east(eastern), west("1 영호/永浩 born=1810")]
  expect_run(table_up_to(4), branches, counts(6, 5, 2), link_to_east)
}

test "a link that the entry already gives is harmless" with scenarios {
  link = "link 동파/4 kind=birth parent=동파/2"
  expect_run(table_up_to(4), [east(eastern)], counts(5, 4, 0), link)
}

test "a link is refused if the submission gives another parent" with scenarios {
  expect_run(
    table_up_to(4),
    [east(eastern)],
    refused(1, "an answer gives 동파/4 the birth parent 동파/3, but that entry already has 동파/2"),
    "link 동파/4 kind=birth parent=동파/3",
  )
}

test "a link is refused if another answer gives another parent" with scenarios {
  expect_run(
    table_up_to(4),
    [east(eastern), west("1 경수/慶洙 born=1846")],
    refused(1, "an answer gives 서파/1 the birth parent 동파/3, but that entry already has 동파/2"),
    "{link_to_east}; link 서파/1 kind=birth parent=동파/3",
  )
}

test "links that make a loop through two branches are refused" with scenarios {
  expect_run(
    table_up_to(4),
    [east("1 종태; 2 민수 birth-parent=1"), west("1 상호; 2 영길 birth-parent=1")],
    refused(
      1,
      "the answers would make someone their own ancestor: 동파/1, child of 서파/2, child of 서파/1, child of 동파/2, child of 동파/1",
    ),
    "link 서파/1 kind=birth parent=동파/2; link 동파/1 kind=adoptive parent=서파/2",
  )
}

test "a match that would make a loop with a link is asked about" with scenarios {
  son = "2 종수/鍾洙 born=1820-01-02"
  branches = [
    east("{founder}; {son}"),
    west("{founder}; {son} birth-parent=f; 3 민수/民洙 birth-parent=2"),
  ]

  expect_run(table_up_to(4), branches, counts(6, 4, 3), "link 동파/2 kind=adoptive parent=서파/3")
}

test "README.md's link takes the place of the example's `same` answer" with scenarios {
  inputs = examples.filter(((name, _)) => not name.contains("draft/"))
  scenarios.run(main, autostart: false, files: inputs, () => {
    link = `<link entry="서파/w7" kind="birth" parent="동파/e2" by="한동석"/>`
    answers = scenarios.read_file("answers.xml") else panic("it's among the examples")
    write_file(
      "answers.xml",
      answers.replace(`<same entry="서파/w7" with="동파/e5" by="한동석"/>`, link),
    )
    expect run_command("--table lineage.xml --answers answers.xml --out draft east.xml west.xml")
      == counts(17, 11, 0)
    expect (scenarios.read_file("draft/register.xml") else "").contains("""
        <person id="동파/e5" hangul="민수" hanja="民洙" born="1843" generation="3" table="follows">
          <parent kind="birth" ref="동파/e2"/>
          <entry branch="동파" id="e5" hangul="민수" hanja="民洙" born="1843" generation="3" birth-parent="e2"/>
          <entry branch="서파" id="w7" hangul="민수" generation="3"/>
          <match entry="동파/e5" with="서파/w7" evidence="parent"/>
          {link}
        </person>
      """)
  })
}
