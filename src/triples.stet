// Scores text by how many of a pattern's triples of bytes it has. That's much rougher than an edit
// distance, but takes the same time however long the pattern is.
import ./cells { Cell }

const hash_count = 16 * 16 * 16

type Hash = Int where 0 <= it < hash_count

// A byte drops out of the hash once three more have been added.
inline fn next_hash(hash: Hash, byte: u8) -> Hash { ((hash * 16) ^ Int(byte)) & (hash_count - 1) }

// Each text that's scored is a turn, and the turns are numbered from 0.
pub type Triples {
  turn: Int = 0,

  // For each triple, the next turn in which it can score. Keeping the pattern's triples in a set of
  // their own would take a second lookup for each byte, which is slower.
  next_turn: [Int; hash_count],

  // The hash of the last three bytes that were read, which carries on from one turn to the next.
  hash: Hash,
}

// A triple that isn't in the pattern never scores.
const no_turn = Int.max_value()

pub fn Triples.new(cells: [Cell]) -> Triples {
  var next_turn = [no_turn; hash_count], hash: Hash = 0
  for cell in cells {
    if cell.is_optional { continue }
    hash = next_hash(hash, cell.example())
    next_turn[hash] = 0
  }

  Triples { next_turn, hash }
}

// Returns how many of the pattern's triples are in the text. Each scores just once.
pub fn Triples.score(edit self, text: [u8]) -> Int {
  turn = @turn
  var score = 0, hash = @hash
  for byte in text {
    hash = next_hash(hash, byte)
    if @next_turn[hash] <= turn {
      @next_turn[hash] = turn + 1
      score += 1
    }
  }

  @turn += 1
  @hash = hash
  score
}
