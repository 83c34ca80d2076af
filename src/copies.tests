import ./helpers { at }

// Each letter is a record at the place that it names, and a dash stands for a copy.
fn marked(letters: Str, seconds_apart: Int = 10) -> Text {
  sent = List.filled_by(letters.size, i => at(i * seconds_apart, 600 * Int(letters[i])))
  found = find(sent)
  List.filled_by(sent.size, i => if found.has(sent[i]) { "-" } else { letters[i..i + 1] }).join("")
}

test "there are copies only among five held places in a row" {
  expect marked("") == ""
  expect marked("aabbccdd") == "aabbccdd"
  expect marked("aabbbccddee") == "a-b--c-d-e-"
  expect marked("xaabbccddeeffy") == "xa-b-c-d-e-f-y"
  expect marked("aabbxccddeeff") == "aabbxccddeeff"
}

test "the five held places have to be different, but a place may come back later" {
  expect marked("aabbaabbaabb") == "aabbaabbaabb"
  expect marked("aabbccddaa") == "aabbccddaa"
  expect marked("aabbccddeeddcc") == "a-b-c-d-e-ddcc"
  expect marked("aabbccddaaee") == "aab-c-d-a-e-"
}

test "a place that's held for over two minutes is one of the five, but has no copies" {
  expect marked("aaabbccddee", seconds_apart: 60) == "a--b-c-d-e-"
  expect marked("aaabbccddee", seconds_apart: 61) == "aaab-c-d-e-"
}

test "a place is held only at exactly the same coordinates, and two minutes are exact too" {
  before = List.filled_by(9, i => at(i, 600 * (i / 2)))
  (last, nudge) = (before[8], fixes.Degrees.units(1))
  expect find(before + [Fix { ..last, time: last.time + 2m }]).size == 5
  expect find(before + [Fix { ..last, time: last.time + 2m + 1us }]).size == 4
  expect find(before + [Fix { ..last, time: last.time + 1s, latitude: nudge }]).is_empty()
  expect find(before + [Fix { ..last, time: last.time + 1s, longitude: last.longitude + nudge }])
    .is_empty()
}
