// Invented families for the other tests, in a short form.
import ./entries { Entry, Submission }
import ./submissions

// Reads people such as "a 영호/永浩 born=1850 birth-parent=b", with a semicolon or a line between
// them.
pub fn submission(branch: Str, people: Str) -> Submission {
  var xml = "<submission branch='{branch}'>"
  for person in people.replace("\n", ";").split(';') {
    words = person.words().list()
    (hangul, hanja) = words[1].cut('/')
    xml += "<person id='{words[0]}' hangul='{hangul}' hanja='{hanja else ""}'"
    for word in words[2..] { xml += " {word.replace("=", "='").replace("_", " ")}'" }
    xml += "/>"
  }

  submissions.read(xml + "</submission>")
}

// The entries of branches that are named A, B, C and so on.
pub fn pooled(branches: [Str]) -> List<Entry> {
  entries.pool(List.filled_by(branches.size, at => submission("ABCDE"[at..at + 1], branches[at])))
}
