// For each word, all the words that are one step from it.
import ./words { Position, Spelling, Word, is_step, with_letter, word_count }

// The build works this out, so that the page needn't as it opens.
const neighbor_table = Table()

pub fn neighbors_of(word: Word) -> [Word] {
  claim every other: Word { result.has(other) == is_step(word, other) }

  neighbor_table.rows.get(word) else panic("every word has a row")
}

// The table's rows in a List, which is far quicker to read, for code that reads them all many
// times. The constant isn't one, because Stet couldn't prove that it kept its claim.
pub type Neighbors { rows: List<List<Word>> }
  claim @rows.size == word_count and every word: Word { is_row_for(word, @rows[word]) }

pub fn Neighbors.new() -> Neighbors {
  Neighbors { rows: List.filled_by(word_count, word => neighbors_of(word).list()) }
}

pub fn Neighbors.of(self, word: Word) -> [Word] {
  claim every other: Word { result.has(other) == is_step(word, other) }

  @rows[word]
}

type Table { rows: Map<Word, List<Word>> }
  claim every word: Word { @rows.get(word) is some(row) and is_row_for(word, row) }

spec fn is_row_for(word: Word, row: [Word]) -> Bool {
  every other: Word { row.has(other) == is_step(word, other) }
}

fn Table.new() -> Table {
  (first, second, third, fourth) = (Families(0), Families(1), Families(2), Families(3))
  var rows = Map<Word, List<Word>>()
  for word in 0..word_count {
    invariant every earlier in 0..word {
      rows.get(earlier) is some(row) and is_row_for(earlier, row)
    }

    others = first.steps(word) + second.steps(word) + third.steps(word) + fourth.steps(word)

    // A step changes one position, so it stays within one of these four families.
    prove every other: Word { others.has(other) == is_step(word, other) }

    rows[word] = others
  }

  Table { rows }
}

// A family is the words that are alike except at one position, such as BOLD, COLD and GOLD.
// Grouping them saves comparing every word with every other.
type Families { position: Position, members: Map<Spelling, List<Word>> }
  claim every word: Word {
    @members.get(family_of(word, @position)) is some(family) and family.has(word)
  }

fn family_of(word: Word, position: Position) -> Spelling { with_letter(word, position, 'A') }

spec fn are_related(a: Word, b: Word, position: Position) -> Bool {
  family_of(a, position) == family_of(b, position)
}

fn Families.new(position: Position) -> Families {
  claim result.position == position

  var members = Map<Spelling, List<Word>>()
  for word in 0..word_count {
    invariant every earlier in 0..word {
      members.get(family_of(earlier, position)) is some(family) and family.has(earlier)
    }

    members.get_or_insert(family_of(word, position), []).push(word)
  }

  Families { position, members }
}

fn Families.steps(self, word: Word) -> List<Word> {
  claim every other in result { is_step(word, other) }
  claim every other: Word {
    if is_step(word, other) and are_related(word, other, @position) { result.has(other) }
  }

  family = @members.get(family_of(word, @position)) else panic("every word has a family")
  family.filter(other => is_step(word, other))
}
