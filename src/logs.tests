import ./testing/days { at }

test "a line is a time and a word" {
  log = "\u{feff}# Scanner 2\r\n09:00:01 1042\r\n\r\n  09:00:31.250\tA-7 \n"
  expect read_scans(log) == Entries<Scan> {
    items: [
      Scan { at: at("09:00:01"), card: "1042" },
      Scan { at: at("09:00:31.250"), card: "A-7" },
    ],
  }

  expect read_shots("09:03:11 IMG_0412.JPG\n").items
    == [Shot { at: at("09:03:11"), number: "IMG_0412.JPG" }]
}

test "a bad line is reported, and the rest is read" {
  bad = each("09:00 7", "25:00:00 7", "09:00:05", "09:00:05 7 8", "hello", "09:00:05 7\x1b[2J")
  scans = read_scans("09:00:01 1\n{bad}\n09:00:09 2\n")
  expect scans.items.map(scan => scan.card) == ["1", "2"]
  expect scans.problems == [Problem { line: 2, kind: :unreadable }]
}

test "half a line waits for the rest" {
  scans = read_scans("09:00:01 1041\n09:00:31 104")
  expect scans.items.size == 1 and scans.problems == [Problem { line: 2, kind: :unfinished }]
}

test "a time that goes backward is kept and reported, but midnight is no problem" {
  shots = read_shots("09:00:05 1\n08:00:09 2\n08:00:12 3\n")
  expect shots.items.size == 3 and shots.problems == [Problem { line: 2, kind: :out_of_order }]
  expect read_shots("23:59:59 1\n00:00:02 2\n").problems.is_empty()
}

test "whatever is added to a log, what was read stays as it was" (cut: u8, added: List<u8>) {
  start = "09:00:01 1041\n09:00:31.5 1042\r\n09:01:07 1043\n".bytes.first_items(Int(cut) % 50)
  before = read_scans(start).items
  expect read_scans(concat([start, added])).items.first_items(before.size) == before
}
