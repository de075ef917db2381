import ../fixtures { card }
import ./rolls { Reply }
import ./stack_lines { read_lines }

// The box and the stack are each a list of names, with semicolons between.
fn readers(box: Str, stack: Str, answers: Answers = Map()) -> Readers {
  cards = box.split(';').list().map(name => card(name, [1]))
  find_readers(cards, read_lines(stack.replace(";", "\n")), answers)
}

fn asked(found: Readers) -> List<Text> {
  found.questions.map(
    it => "{it.line} {it.subject.label}: {it.choices.map(c => c.label).join("; ")}"
  )
}

fn replies(found: Readers) -> List<Reply> { found.questions.map(it => it.reply) }

test "a name that's in the box, or earlier in the stack, is that reader with no question" {
  found = readers("Jo Lee;J. Lee", "jo lee;Bo Chan;BO-CHAN;j lee;?")
  expect found.names == ["Jo Lee", "Bo Chan", "Bo Chan", "J. Lee", ""] and asked(found) == []
}

test "each new name is asked about once, with all the readers that it's like" {
  found = readers("Jo Lee;jo lee;Al Lee", "Jim Lee;J. Lee;Bo Chan;j lee;B. Chan;Member 1;Member 12")
  expect asked(found) == ["2 J. Lee: Jo Lee; Jim Lee", "5 B. Chan: Bo Chan"]
}

test "every spelling of a name is compared" {
  expect asked(readers("JoLee;Jo Lee", "Lee, Jo")) == ["1 Lee, Jo: JoLee"]
  expect asked(readers("Lee, Jo", "JoLee;Jo Lee")) == ["1 JoLee: Lee, Jo"]
}

test "someone who was answered to be another reader leads on to that reader" {
  var answers = Answers()
  (box, stack) = ("Jo Lee", "Lee, Jo;J. Lee")
  found = readers(box, stack)
  expect asked(found) == ["1 Lee, Jo: Jo Lee", "2 J. Lee: Jo Lee; Lee, Jo"]
  found.questions[1].answer(edit answers, 1)
  found.questions[0].answer(edit answers, 0)
  answered = readers(box, stack, answers)
  expect answered.names == ["Jo Lee", "Jo Lee"] and asked(answered)[1] == "2 J. Lee: Jo Lee"
  expect replies(answered) == [:chosen(0), :chosen(0)]
}

test "someone else is only someone else than those who were offered" {
  var answers = Answers()
  readers("Jo Lee", "J. Lee").questions[0].answer(edit answers, none)
  expect replies(readers("Jo Lee", "Bo;J. Lee", answers)) == [:different]
  expect replies(readers("Jo Lee;Jim Lee", "J. Lee", answers)) == [:open]
}

test "a reader who was chosen and has since gone isn't brought back" {
  var answers = Answers()
  readers("Jo Lee", "J. Lee").questions[0].answer(edit answers, 0)
  expect replies(readers("Lee, Jo", "J. Lee", answers)) == [:open]
  expect readers("Al", "J. Lee", answers).names == ["J. Lee"]
}

test "an answer holds when the lines change places, and the question can be answered afresh" {
  (choice, reply, other_choice, other_reply): (Int?, Reply, Int?, Reply) =
    each((some(0), :chosen(0), none, :different), (none, :different, some(0), :chosen(0)))
  var answers = Answers()
  readers("Al", "Bo Chan;B. Chan").questions[0].answer(edit answers, choice)
  swapped = readers("Al", "B. Chan;Bo Chan", answers)
  expect replies(swapped) == [reply]
  swapped.questions[0].answer(edit answers, other_choice)
  expect replies(readers("Al", "B. Chan;Bo Chan", answers)) == [other_reply]
}
