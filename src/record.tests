import ./copies { copied }

fn record_of(all: [Review]) -> Record {
  var record = Record.new()
  for marked in all { record.add(marked) }
  record
}

// Each weak letter, with its wrong tries and all that are counted.
fn Record.weak_counts(self) -> List<(Letter, Int, Int)> {
  @weak_letters().map(letter => (letter, Int(@times_wrong(letter)), Int(@tries_of(letter).size)))
}

test "a letter is weak once three of its tries are wrong" {
  expect record_of(copies.by_ann()[..1]).weak_counts() == []
  expect record_of(copies.by_ann()[..3]).weak_counts() == [(:s, 3, 6)]
}

test "the weakest has the most wrong tries, and ties go to the one taught first" {
  var record = record_of(copies.by_ann())
  expect record.copies == 4 and record.weak_counts() == [(:e, 3, 8), (:t, 3, 7), (:s, 3, 8)]

  record.add(copied("is", "i ."))
  expect record.weak_letters() == [:s, :e, :t]
}

test "only a letter's last ten tries count" {
  var record = record_of(List.filled(3, copied("hut", ". u t")))
  expect record.weak_counts() == [(:h, 3, 3)]

  for _ in 0..7 { record.add(copied("hut", "h u t")) }
  for _ in 0..30 { record.add(copied("nut", "n u t")) }
  expect record.weak_counts() == [(:h, 3, 10)]

  record.add(copied("hut", "h u t"))
  expect record.weak_counts() == []
}

test "each letter that's sent is one try, in its order, and an extra key is none" {
  record = record_of([copied("a sea", "et s qe a")])
  expect record.tries_of(:a) == [:wrong, :right] and record.tries_of(:e) == [:right]
  expect record.tries_of(:t).is_empty() and record.tries_of(:q).is_empty()
}
