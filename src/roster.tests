fn problem(contents: [u8]) -> Text {
  _ = parse(contents) catch e { return "{e}" }
  "none"
}

test "a spreadsheet's export is read by its column names" {
  roster = parse("\u{feff}Class, Name ,Teacher,Card\r\n1A,\"Lee, Ann\",Ms Ito, 7 \r\n,,,\r\n")
  expect roster.children == [Child { card: "7", name: "Lee, Ann", class: "1A" }]
  expect parse("card;name;class\n7;Zoë;1A\n").child("7").name == "Zoë"
}

test "a card that isn't on the roster gets a name" {
  roster = parse("card,name,class\n7,Ann,1A\n")
  expect roster.has("7") and not roster.has("07")
  expect roster.child("07") == Child { card: "07", name: "Card 07", class: "Not on roster" }
}

test "a roster that can't be trusted is refused" {
  expect problem("card,name,class\n7,Ann,1A\n7,Ben,1B\n") == "line 3: another child has that card"
  expect problem("card,name,class\n7 8,Ann,1A\n") == "line 2: a card has to be one word"
  expect problem("card,name,class\n,Ann,1A\n") == "line 2: a card has to be one word"
  expect problem("card,name,class\n") == "it lists no children"
  expect problem([0xff]) == "it isn't UTF-8 text"
  expect problem("card,name\n7,Ann\n").contains("class")
}

test "a search needs every word, in any case" {
  children = parse("card,name,class\n7,Ann Lee,1A\n8,ÉMILE Lee,2B\n").children
  expect search(children, "").size == 2 and search(children, "lee").size == 2
  expect search(children, "2b émi") == [children[1]]
  expect search(children, "ann 2b").is_empty()
}

test "a search ignores accents, in the name and in what's typed" {
  (a, b) = each(
    ("García", "garcia"),
    ("Zoe\u{308}", "ZOË"),
    ("Chloé", "chloè"),
    ("Yılmaz", "yilmaz"),
    ("İpek", "ipek"),
    ("Łukasz Sørensen", "lukasz sorensen"),
    ("Nguyễn", "nguyen"),
    ("한", "\u{1112}\u{1161}\u{11ab}"),
  )
  for (name, typed) in [(a, b), (b, a)] {
    children = parse("card,name,class\n7,Ann,1A\n8,{name},1A\n").children
    expect search(children, typed).map(child => child.name) == [name]
  }
}
