// The built-in list of words, and which of them are one letter apart.

pub const word_length = 4

pub type Letter = u8 where 'A' <= it <= 'Z'
pub type Position = Int where 0 <= it < word_length
pub type Spelling = [Letter; word_length]

pub const alphabet: List<Letter> =
  "ABCDEFGHIJKLMNOPQRSTUVWXYZ".bytes.filter_map(byte => Letter.of(byte))

const word_list: [u8] = embed "words.txt"
const spellings: List<Spelling> = word_list.words().list().filter_map(read_spelling)

pub const word_count = spellings.size

// A word is its place in the list, so one that isn't listed can't be written down. The list is in
// alphabetical order, so words compare as their spellings do.
pub type Word = Int where 0 <= it < word_count

fn read_spelling(text: [u8]) -> Spelling? {
  [a, b, c, d] = text else return none
  [try Letter.of(a), try Letter.of(b), try Letter.of(c), try Letter.of(d)]
}

pub fn letters(word: Word) -> Spelling { spellings[word] }

pub fn spell(word: Word) -> Text { write(letters(word)) }

pub fn write(spelling: Spelling) -> Text { spelling.map(letter => "{Char(letter)}").join("") }

pub fn with_letter(word: Word, position: Position, letter: Letter) -> Spelling {
  var spelling = letters(word)
  spelling[position] = letter
  spelling
}

// Whether changing exactly one letter turns one word into the other.
pub fn is_step(from: Word, to: Word) -> Bool {
  claim result == any changed: Position {
    every position: Position {
      (letters(from)[position] != letters(to)[position]) == (position == changed)
    }
  }

  (a, b) = (letters(from), letters(to))
  Int(a[0] != b[0]) + Int(a[1] != b[1]) + Int(a[2] != b[2]) + Int(a[3] != b[3]) == 1
}

const places =
  Map.of(List.filled_by(word_count, place => place), place => (spellings[place], place))

pub fn look_up(spelling: Spelling) -> Word? { Word.of(try places.get(spelling)) }

pub fn read_word(text: Str) -> Word? { look_up(try read_spelling(text)) }

// For a word that's written in the source, and so is known to be listed.
pub fn listed(text: Str) -> Word { read_word(text) else panic("that word isn't in words.txt") }
