// The school's list of children, with the card and the class of each.
import csv
import text_search
import unicode

pub data Child { card: Text, name: Text, class: Text }

Child is csv.Csv

pub type Roster { pub readonly children: List<Child>, positions: Map<Text, Size> }
  // Each card leads to the child who has it, and so no two children share one.
  claim every card, at in @positions { at < @children.size and @children[at].card == card }
  claim every at, child in @children { @positions.get(child.card) == at }

pub type Problem = not_utf8 | no_children | invalid(LogLine) | bad_card(Size) | repeated_card(Size)

Problem is Shown {
  fn text(self) -> LogLine {
    match self {
      :not_utf8 => "it isn't UTF-8 text"
      :no_children => "it lists no children"
      :invalid(reason) => reason
      :bad_card(line) => "line {line}: a card has to be one word"
      :repeated_card(line) => "line {line}: another child has that card"
    }
  }
}

// Reads CSV that has the columns card, name and class. Any others are ignored.
pub fn parse(contents: [u8]) -> Roster {
  text = contents.utf8() else fail Problem.not_utf8
  roster = read_rows(text) catch e {
    match e {
      Problem(problem) => fail problem
      csv.ParseError(reason) => fail Problem.invalid("{reason}")
      csv.RecordError(reason) => fail Problem.invalid("{reason}")
    }
  }

  if roster.children.is_empty() { fail Problem.no_children }
  roster
}

fn read_rows(text: Str) -> Roster {
  var roster = Roster { children: [], positions: Map() }
  var reader = csv.named_reader(text, csv.guess_separator(text))
  reader.rename_columns(name => name.trim().lower_ascii())
  while reader.next() {
    // Spreadsheets often leave rows of empty cells.
    if reader.row.all(cell => cell.is_blank()) { continue }
    child = reader.decode<Child>(csv.RecordOptions { trim_cells: true })
    if child.card.words().count() != 1 { fail Problem.bad_card(reader.line) }
    if roster.has(child.card) { fail Problem.repeated_card(reader.line) }
    roster.positions[child.card] = roster.children.size
    roster.children.push(child)
  }

  roster
}

pub fn Roster.has(self, card: Str) -> Bool {
  claim result == any child in @children { child.card == card }

  @positions.has(card)
}

// A card that isn't on the roster still stands for somebody, such as a child who joined last week.
pub fn Roster.child(self, card: Str) -> Child {
  claim result.card == card
  claim every child in @children {
    if child.card == card { result == child }
  }

  position = @positions.get(card)
    else return Child { card, name: "Card {card}", class: "Not on roster" }
  @children[position]
}

// Returns the children whose name, class and card contain all the words of `query`.
pub fn search(children: [Child], query: Str) -> List<Child> {
  wanted = search_key(query)
  children.filter(child => {
    key = search_key("{child.name} {child.class} {child.card}")
    wanted.words().all(word => key.contains(word))
  })
}

// Drops case and accents. `fold` needs Korean and Japanese composed, which `name_key` sees to.
fn search_key(text: Str) -> Text { text_search.fold(unicode.name_key(text)) }
