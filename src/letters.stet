// Words the queries as a letter to each branch's editor. A letter says what was found and asks a
// question. It never says that a branch is wrong, since the other record or the table may be.
import ./conflicts { Conflict }
import ./doubts { Reason }
import ./edition { Edition }
import ./entries { Entry, Kind, founder_entry }
import ./questions { Query }
import ./register { shown_name }

pub data Letter { branch: Text, text: Text }

// `editors` has each branch, and its editor's name if that's known. Each gets a letter, and so does
// the association if there's a query about its founder.
pub fn write(edition: Edition, editors: Map<Text, Text?>, queries: [Query]) -> List<Letter> {
  var by_branch = queries.group_by(query => copy edition.register.entries()[query.entry].branch)
  for branch, _ in editors { _ = by_branch.get_or_insert(branch, []) }

  by_branch.map((branch, own) => {
    editor = editors.get(branch) else none
    Letter { branch, text: Writer { edition, branch }.letter(editor else "editor", own) }
  })
}

// Writes to one branch.
data Writer { edition: read Edition, branch: Str }

fn Writer.letter(self, editor: Str, queries: [Query]) -> Text {
  lineage = @edition.association.lineage
  var text = "Dear {editor},\n\nThank you for the records of {@branch}, and for your help with the new register of {lineage}."
  if queries.is_empty() {
    text += " We have no questions about them.\n\n"
  } else {
    text += " We would be grateful for your advice on {queries.size.with_noun("point", "points")}. Every name stands as you wrote it. The brackets show whose entry is meant, and its id.\n\n"
  }

  for at, query in queries {
    text += "{at + 1}. {@who(query.entry)}\n{@paragraph(query)}\n\n"
  }

  text + "With respect and thanks,\nThe compilers of the register\n"
}

fn Writer.paragraph(self, query: Query) -> Text {
  entry = @entry(query.entry)
  match query.question {
    :same_person(other, reason) => @same_person(query.entry, other, reason)
    :other_script(siblings) => "The same parent's children include {@list(siblings)}. We could not tell whether the names are the same, since they are written in different ways. Could you give us this name in both hangul and hanja, so that we list nobody twice?"
    :several_parents(kind, parents) => @several_parents(kind, parents)
    :birth_and_adoption(parent) => "Your entry gives {@who(parent)} as the birth parent, and the records also give that person as the adoptive parent. We have kept both links. Could you tell us whether this was a birth or an adoption?"
    :line_undeclared => "The records give both a birth parent and an adoptive parent, and we have kept both. Could you tell us along which line the generations should be counted?{@if_unnumbered(query.entry)}"
    :line_disputed(other) => "Your entry counts the generations along the {line_of(entry)} line, and {@who(other)} along the {line_of(@entry(other))} line. Would you kindly {@if_other_branch(other)}tell us which to follow?{@if_unnumbered(query.entry)}"
    :parent_missing(line) => "Your entry counts the generations along the {line.name} line, but we could not find the {line.name} parent in the records. Could you tell us who that was?{@if_unnumbered(query.entry)}"
    :died_before_birth => "Your entry gives the date of death as {given(entry.died?.written)}, which is before the date of birth, {given(entry.born?.written)}. Both stand as you wrote them. Would you kindly check them?"
    :born_before_parent(parent) => @born_before_parent(entry, parent)
    :unconnected(namesakes) => "We could not trace this line back to the founder, so we have not yet been able to count its generations. Could you give us this person's parent, or fuller dates?{@if_numbered_first(query.entry)}{@namesakes(namesakes)}"
    :above_founder => "The records give this person as an ancestor of the founder, {@who(founder_entry)}. Generations are counted from the founder, so his ancestors are listed without a number. Would you kindly confirm the link?"
    :generation_differs(counted, descendants) => @generation_differs(entry, counted, descendants)
    :departs_from_table(generation) => @departs_from_table(entry, generation)
  }
}

fn Writer.same_person(self, ours: Size, theirs: Size, reason: Reason) -> Text {
  obstacle = match reason {
    :conflict(conflict) => @difference(@entry(ours), @entry(theirs), conflict)
    :ancestors_differ => {
      (first, second) = @edition.register.groups.diverging_ancestors(ours, theirs)
        else panic("the doubt came from these ancestors")
      "one line of ancestors has {@who(first)} where the other has {@who(second)}"
    }
    :listed_twice => "you list them separately, and we found nothing that tells them apart"
    :kind_of_link => "one record shows a birth where the other shows an adoption"
    :unnamed => "a parent in common is not enough to go on, where a word stands in for the name"
    :born_alike =>
      "the records disagree on the name, though they give the same birth parent and day of birth"
    :adoption(by_birth, by_adoption) => "one has {@who(@own(by_birth))} as the birth parent, and the other has {@who(@own(by_adoption))} as the adoptive parent. This may be an adoption, where each family recorded only its own link"
    :own_ancestor => "the links, taken together, would then make that person their own ancestor"
    :rival =>
      "another entry of that name fits too, and more dates or the hanja would help us to choose"
  }

  "This may be the same person as {@who(@own(theirs))}, but {obstacle}. We have kept them apart for now. Could you tell us whether they are one person?"
}

fn Writer.difference(self, ours: Entry, theirs: Entry, conflict: Conflict) -> Text {
  (subject, first, second) = match conflict {
    :names => ("name", ours.name.label(), theirs.name.label())
    :sex => ("sex", given(ours.sex?.name), given(theirs.sex?.name))
    :birth_dates => ("date of birth", given(ours.born?.written), given(theirs.born?.written))
    :death_dates => ("date of death", given(ours.died?.written), given(theirs.died?.written))
    :death_before_birth => return "one would have died before the other was born ({life_of(ours)} in your records, and {life_of(theirs)} in theirs)"
    :parents(kind) => ("{kind.name} parent", @parent_name(ours, kind), @parent_name(theirs, kind))
  }

  "the {subject} is {first} in your records and {second} in theirs"
}

fn Writer.several_parents(self, kind: Kind, parents: [Size]) -> Text {
  question = if parents.any(first => parents.any(second => @are_different(first, second))) {
    "which is right"
  } else {
    "whether they are one person, or else which is right"
  }

  "The branches give more than one {kind.name} parent: {@list(parents)}. We have kept each link. Could you tell us {question}?"
}

// Whether an editor has said that these entries' people are two.
fn Writer.are_different(self, first: Size, second: Size) -> Bool {
  @edition.register.groups.answered_different(first, second) is not none
}

fn Writer.born_before_parent(self, entry: Entry, parent: Size) -> Text {
  register = @edition.register
  theirs = register.born(register.people[register.person_of[parent]])
  "Your entry gives the date of birth as {given(entry.born?.written)}, which is before that of the birth parent, {@who(parent)}, for whom the register has {given(theirs?.written)}. We have changed nothing. Would you kindly check both dates, and the link?"
}

fn Writer.generation_differs(self, entry: Entry, counted: Int, descendants: [Size]) -> Text {
  stated = entry.stated_generation else panic("only a stated generation can differ")
  others = if descendants.is_empty() {
    ""
  } else {
    " The same difference carries down to {@list(descendants)}."
  }

  "Your entry gives generation {stated}, and counting from the founder we reach {counted}.{others} Could you check whether we have missed an ancestor or an adoption, or counted one too many?"
}

fn Writer.departs_from_table(self, entry: Entry, generation: Int) -> Text {
  table = @edition.association.syllables
  expected = table
    .filter(syllable => syllable.generation == generation)
    .map(syllable => "{syllable.name.label()} as the {syllable.position.name} syllable")
    .join(" or ")

  neighbor = table.first_where(
    syllable => (syllable.generation - generation).abs() == 1
      and syllable.compare(entry.name) == :follows
  )
  hint = if neighbor is some(found) {
    " The name does have the syllable of generation {found.generation}."
  } else {
    ""
  }

  "For generation {generation}, the association's table has {expected}.{hint} Families have many good reasons to choose another name, and it stays as you wrote it. Would you kindly confirm that it is as you intend?"
}

fn Writer.namesakes(self, namesakes: [Size]) -> Text {
  if namesakes.is_empty() { return "" }

  " The name is shared by {@list(namesakes)}, but we never join two people on a name alone."
}

fn Writer.if_numbered_first(self, entry: Size) -> Text {
  if @entry(entry).stated_generation != 1 or @are_different(entry, founder_entry) { return "" }

  " Your entry gives generation 1, but we could not match it with {@who(founder_entry)}."
}

fn Writer.if_other_branch(self, entry: Size) -> Str {
  if @entry(entry).branch == @branch { "" } else { "confer with that branch, and " }
}

fn Writer.if_unnumbered(self, entry: Size) -> Str {
  if @edition.generation_of(entry) is none {
    " Until then, we have left the generation blank."
  } else {
    ""
  }
}

fn Writer.entry(self, at: Size) -> read Entry { @edition.register.entries()[at] }

// This branch's entry for the same person, if it has one.
fn Writer.own(self, at: Size) -> Size {
  if @entry(at).branch == @branch { return at }

  @edition.register.groups.with_entry(at).first_where(other => @entry(other).branch == @branch)
    else at
}

fn Writer.who(self, at: Size) -> Text {
  entry = @entry(at)
  owner = if entry.branch == @branch { "your" } else { entry.branch }
  "{@label(at)} [{owner} {entry.id}]"
}

// An entry whose spellings were all set aside goes by its person's name.
fn Writer.label(self, at: Size) -> Text {
  if not @entry(at).name.is_blank() { return @entry(at).name.label() }

  shown_name(@edition.register.groups.with_entry(at).sorted().map(own => @entry(own))).label()
}

// A long list is cut short, to keep the letter readable.
fn Writer.list(self, people: [Size]) -> Text {
  var shown = people.first_items(5).map(at => @who(at))
  if people.size > shown.size {
    shown.push((people.size - shown.size).with_noun("other", "others"))
  }

  last = shown.pop() else panic("a list in a letter isn't empty")
  if shown.is_empty() { last } else { "{shown.join(", ")} and {last}" }
}

fn Writer.parent_name(self, entry: Entry, kind: Kind) -> Text {
  @entry(entry.parent(kind) else panic("only given parents conflict")).name.label()
}

fn life_of(entry: Entry) -> Text {
  [("born", entry.born), ("died", entry.died)]
    .filter_map(((event, date)) => "{event} {(try date).written}")
    .join(" and ")
}

fn given(fact: Str?) -> Text { fact else panic("only given facts conflict") }

fn line_of(entry: Entry) -> Str {
  entry.declared_line?.name else panic("only declared lines are disputed")
}
