import ./copies { copied }

fn record_of(all: [Review]) -> Record {
  var record = Record.new()
  for marked in all { record.add(marked) }
  record
}

// Each weak letter, with its wrong tries and all that are counted.
fn Record.weak_counts(self) -> List<(Letter, Int, Int)> {
  @weak_letters().map(letter => (letter, Int(@times_wrong(letter)), Int(@tries_of(letter).size)))
}

test "a letter is weak once three of its tries are wrong" {
  expect record_of(copies.by_ann()[..1]).weak_counts() == []
  expect record_of(copies.by_ann()[..3]).weak_counts() == [(:s, 3, 6)]
}

test "the weakest has the most wrong tries, and ties go to the one taught first" {
  var record = record_of(copies.by_ann())
  expect record.copies == 4 and record.weak_counts() == [(:e, 3, 8), (:t, 3, 7), (:s, 3, 8)]

  record.add(copied("is", "i ."))
  expect record.weak_letters() == [:s, :e, :t]
}

test "only a letter's last ten tries count" {
  var record = record_of(List.filled(3, copied("hut", ". u t")))
  expect record.weak_counts() == [(:h, 3, 3)]

  for _ in 0..7 { record.add(copied("hut", "h u t")) }
  for _ in 0..30 { record.add(copied("nut", "n u t")) }
  expect record.weak_counts() == [(:h, 3, 10)]

  record.add(copied("hut", "h u t"))
  expect record.weak_counts() == []
}

test "each letter that's sent is one try, in its order, and an extra key is none" {
  record = record_of([copied("a sea", "et s qe a")])
  expect record.tries_of(:a) == [:wrong, :right] and record.tries_of(:e) == [:right]
  expect record.tries_of(:t).is_empty() and record.tries_of(:q).is_empty()
}

fn Record.mix_up_counts(self) -> List<Text> {
  @common_mix_ups().map(((mix_up, times)) => "{mix_up.name()} {times}")
}

test "a mix-up is listed once it has come twice, and the commonest comes first" {
  expect record_of(copies.by_ann()[..1]).mix_up_counts() == ["S as I 2"]
  expect record_of(copies.by_ann()[..3]).mix_up_counts() == ["S as I 3", "TE as N 2"]
  expect record_of(copies.by_ann() + [copied("ten", ". n n")]).mix_up_counts()
    == ["TE as N 4", "S as I 3"]
}

test "only three mix-ups are listed, and ties go by the alphabet and not by the teaching order" {
  once = [copied("ten", ". n n"), copied("t", "e"), copied("t", "a"), copied("d", "s")]
  expect record_of(once[..] + once[..]).mix_up_counts() == ["D as S 2", "T as A 2", "T as E 2"]
}

test "a miss or an extra key isn't a mix-up" {
  expect record_of(List.filled(3, copied("hunt", ". u n tq"))).mix_up_counts() == []
}

test "only the last twenty copies' mix-ups count" {
  var record =
    record_of(List.filled(2, copied("an", "et n")) + List.filled(18, copied("an", "a n")))
  expect record.mix_up_counts() == ["A as ET 2"]

  record.add(copied("an", "a n"))
  expect record.mix_up_counts() == [] and record.copies == 21
}

fn Record.name_to_drill(self, letters: Size) -> Text? {
  @commonest_mix_up_among(Letter.all[..letters])?.name()
}

test "the mix-up to drill is the first that the report lists" {
  expect record_of(copies.by_ann()).name_to_drill(7) == "S as I"
  expect record_of(copies.by_ann() + [copied("ten", ". n n")]).name_to_drill(7) == "TE as N"
  expect record_of([copied("tea", "e e a")]).name_to_drill(3) is none
}

test "a mix-up isn't drilled until every letter that was typed has been introduced" {
  record = record_of(List.filled(3, copied("sea", "h q r")) + List.filled(2, copied("t", "e")))
  expect record.mix_up_counts() == ["A as R 3", "E as Q 3", "S as H 3"]
  expect record.name_to_drill(8) == "T as E" and record.name_to_drill(9) == "A as R"
  expect record_of(List.filled(2, copied("tea", ". n a"))).name_to_drill(3) is none
}

// What's typed for one letter of TASTE. These few come often enough to make ties.
table Typed | keys: Str {
  same      | "="
  nothing   | "."
  i         | "i"
  n         | "n"
  et        | "et"
}

test "the mix-ups are those that a count through every copy finds" (all: List<[Typed; 5]>) {
  marked = all.first_items(30).map(typed => {
    words = List.filled_by(5, at => typed[at].keys.replace("=", "taste"[at..at + 1]))
    copied("taste", words.join(" "))
  })

  var names = List<Text>()
  for review in marked.last_items(20) {
    for mark in review.marks {
      sent = review.sent_for(mark).map(one => one.letter.name).join("").upper_ascii()
      typed = review.typed_for(mark).map(letter => letter.name).join("").upper_ascii()
      if sent != "" and typed != "" and sent != typed { names.push("{sent} as {typed}") }
    }
  }

  // A space sorts before any letter, so this is by what was sent and then by what was typed.
  names.sort()
  var expected = List<Text>()
  for times in reverse 2..names.size + 1 {
    for run in names.chunks_by(name => copy name) {
      if run.size == times { expected.push("{run[0]} {times}") }
    }
  }

  expect record_of(marked).mix_up_counts() == expected.first_items(3)
}
