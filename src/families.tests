// Invented families for the other tests, in a short form.
import ./answers
import ./association { Association }
import ./doubts { Doubt }
import ./edition { Edition }
import ./entries { Entry, Submission }
import ./leads { Leads }
import ./names { Name }
import ./submissions

// Reads a name such as "영호/永浩", "영호/" or "/永浩".
pub fn name(both: Str) -> Name {
  (hangul, hanja) = both.cut('/')
  Name.of(hangul, hanja else "") else panic("a test's name is blank")
}

// Spells out people such as "a 영호/永浩 born=1850 birth-parent=b", with a semicolon or a line
// between them.
pub fn submission_xml(branch: Str, people: Str) -> Text {
  var xml = "<submission branch='{branch}'>"
  for person in people.replace("\n", ";").split(';') {
    words = person.words().list()
    (hangul, hanja) = words[1].cut('/')
    xml += "<person id='{words[0]}' hangul='{hangul}' hanja='{hanja else ""}'"
    xml += "{attributes(words[2..])}/>"
  }

  xml + "</submission>"
}

fn attributes(words: [Str]) -> Text {
  words.map(word => " {word.replace("=", "='").replace("_", " ")}'").join("")
}

// Spells out answers such as "confirm A/a about=name", in the same way.
pub fn answers_xml(given: Str) -> Text {
  var xml = "<answers>"
  for answer in given.replace("\n", ";").split(';') {
    words = answer.words().list()
    if words.is_empty() { continue }

    editor = if answer.contains(" by=") { "" } else { " by='한미경'" }
    xml += "<{words[0]} entry='{words[1]}'{attributes(words[2..])}{editor}/>"
  }

  xml + "</answers>"
}

// Each word that stands in for a name, with every way that its hanja is read.
pub const unnamed: List<(Str, List<Str>)> = [
  ("女", ["녀", "여"]),
  ("未詳", ["미상"]),
  ("失傳", ["실전"]),
]

// A word in hanja, in hangul and in both.
pub fn ways_to_write(hanja: Str, readings: [Str]) -> List<Text> {
  ["/{hanja}"] + readings.flat_map(hangul => ["{hangul}", "{hangul}/{hanja}"])
}

pub fn branch_name(at: Int) -> Text { "ABCDE"[at..at + 1] }

pub fn branches(people: [Str]) -> List<Submission> {
  List.filled_by(people.size, at => submissions.read(submission_xml(branch_name(at), people[at])))
}

pub fn pooled(people: [Str]) -> List<Entry> { entries.pool(branches(people)) }

// Those of these people who have several entries, as in "Aa=Ba Ab=Cb".
pub fn describe_merged(all: [Entry], people: [List<Size>]) -> Text {
  people
    .filter(members => members.size > 1)
    .map(members => members.sorted().map(at => all[at].branch + all[at].id).join("="))
    .join(" ")
}

pub const lineage_xml = """
  <lineage name="해솔 한씨">
    <founder hangul="재문" hanja="在文"/>
    <syllable generation="2" position="first" hangul="종" hanja="鍾"/>
    <syllable generation="3" position="first" hangul="영" hanja="永"/>
    <syllable generation="3" position="last" hangul="호" hanja="浩"/>
    <syllable generation="4" position="first" hangul="상" hanja="相"/>
  </lineage>
  """

pub fn lineage() -> Association { association.read(lineage_xml) }

// Why the answers are refused.
pub fn refusal(people: [Str], given: Str) -> Text {
  _ = answered(people, given) catch e { return e.reason }
  "accepted"
}

// The edition for branches that each begin with the founder, f.
pub fn answered(people: [Str], given: Str) -> Edition {
  whole = people.map(rest => "f 재문 generation=1; {rest}")
  Edition.of(lineage(), branches(whole.map(each => each[..])), answers.read(answers_xml(given)))
}

pub fn near_misses(edition: Edition) -> List<Doubt> {
  doubts.find_near_misses(edition.register.groups, Leads.new(edition.register.entries()))
}
