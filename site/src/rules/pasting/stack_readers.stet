// Works out whose each line of a stack is.
import ../shop/regulars { Card }
import ../spelling/names { name_key, outline_of, pair_off, words_of }
import ./rolls { Answers, Name, Question, Roll }
import ./stack_lines { Line }

// `names` has the name that each line is filed under, or "" if it has no reader.
pub data Readers { names: List<Text>, questions: List<Question> }

// One of the ways that a reader has signed, and that reader's place on the roll.
data Signature { words: List<Text>, place: Int }

pub fn find_readers(cards: [Card], lines: [Line], answers: Answers) -> Readers {
  // "JoLee" and "Jo Lee" are one reader, but only one of them is like "Lee, Jo".
  var spellings = Map<Text, Set<Text>>()
  for name in Set.of(cards.map(it => it.reader) + lines.map(it => it.reader)) {
    spellings.get_or_insert(name_key(name), Set()).add(name)
  }

  var roll = Roll(), places = Map<Text, Int>(), signed = Map<List<Text>, List<Signature>>()
  in_the_box: List<(Text, Int?)> = cards.map(it => (it.reader, none))
  for (label, line) in in_the_box + lines.map(it => (it.reader, some(it.number))) {
    key = name_key(label)
    if key.is_empty() or places.has(key) { continue }
    name = Name { id: :reader(key), label }
    signatures = spellings[key].map(it => Signature { words: words_of(it), place: roll.size() })
    places[key] = roll.size()
    if line is some(number) {
      like = signatures.flat_map(it => places_like(it, signed))
      roll.add_like(name, number, like, answers)
    } else {
      roll.add(name)
    }

    for it in signatures { signed.get_or_insert(outline_of(it.words), []).push(it) }
  }

  names = lines.map(line => {
    place = places.get(name_key(line.reader)) else return ""
    roll.label(roll.stands_for(place))
  })

  Readers { names, questions: roll.questions }
}

fn places_like(signature: Signature, signed: Map<List<Text>, List<Signature>>) -> List<Int> {
  others = signed.get(outline_of(signature.words)) else return []
  others.filter_map(it => if pair_off(signature.words, it.words) { it.place } else { none })
}
