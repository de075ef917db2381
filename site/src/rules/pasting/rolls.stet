// A roll lists the readers, or the books, that the shop has and a stack names. Where one of the
// stack's resembles an earlier one, only the bookseller can say whether they're the same.
import ../shop/books { BookKey }

// A reader or a book goes by its key, so an answer outlasts a change to the lines.
pub type NameId = reader(Text) | book(BookKey)
pub data Name { id: NameId, label: Text }

pub type Answer = same_as(NameId) | none_of(List<NameId>)

// Each is kept under the id of the name that was asked about.
pub type Answers = Map<NameId, Answer>

pub type Reply = open | chosen(at: Int) | different
pub data Question { line: Int, subject: Name, choices: List<Name>, reply: Reply }

// An entry stands for itself, unless it was answered to be an earlier one.
data Entry { name: Name, stands_for: Int, is_open: Bool }

pub type Roll { entries: List<Entry> = [], pub readonly questions: List<Question> = [] }

pub fn Roll.new() -> Roll { Roll {} }

pub fn Roll.size(self) -> Int { @entries.size }

pub fn Roll.label(self, at: Int) -> Text { @entries[at].name.label }

pub fn Roll.stands_for(self, at: Int) -> Int { @entries[at].stands_for }

// Whether an open question could still make it another.
pub fn Roll.is_in_doubt(self, at: Int) -> Bool { @entries[@stands_for(at)].is_open }

// Adds one that needs no question.
pub fn Roll.add(edit self, name: Name) {
  @entries.push(Entry { name, stands_for: @entries.size, is_open: false })
}

// Adds one that the stack first names on `line`, and asks about it if it's `like` any entries.
pub fn Roll.add_like(edit self, subject: Name, line: Int, like: [Int], answers: Answers) {
  if like.is_empty() { return @add(subject) }
  places = Set.of(like.map(at => @stands_for(at)).sorted()).keys()
  choices = places.map(at => @entries[at].name)

  // The one that was chosen may since have been answered to be another.
  same = (places + like).first_where(at => is_chosen(answers, subject, @entries[at].name))
    else places.first_where(at => {
      is_chosen(answers, @entries[at].name, subject)
        and not is_ruled_out(answers, subject, @entries[at].name)
    })

  reply: Reply = if same is some(at) {
    :chosen(places.find(@stands_for(at)) else panic("each like entry has a place"))
  } else if choices.all(
    it => is_ruled_out(answers, subject, it) or is_ruled_out(answers, it, subject)
  ) {
    :different
  } else {
    :open
  }

  stands_for = if reply is :chosen(at) { places[at] } else { @entries.size }
  @entries.push(Entry { name: subject, stands_for, is_open: reply == :open })
  @questions.push(Question { line, subject, choices, reply })
}

// Mending a line can swap which of two comes first, so callers ask these both ways round.
fn is_chosen(answers: Answers, subject: Name, other: Name) -> Bool {
  answers.get(subject.id) is some(:same_as(id)) and id == other.id
}

fn is_ruled_out(answers: Answers, subject: Name, other: Name) -> Bool {
  answers.get(subject.id) is some(:none_of(ids)) and ids.has(other.id)
}

// Records that it's the choice at that place, or with none, that it's none of those on offer.
pub fn Question.answer(self, edit answers: Answers, choice: Int?) {
  answers[@subject.id] = match choice {
    some(at) => :same_as(@choices[at].id)
    none => :none_of(@choices.map(it => it.id))
  }
}
