// Tables in which two keys have very many chains, all long and all different, and every one ends
// where a key is away. A refusal that followed each of them would run out of time.
import pairslots { PairSlots }

type Table = PairSlots<Int, Int>

test "a frame is filled though each key is away for a while" {
  var frame = Table.new(562), moves = 0, refused = 0
  for key in 0..32 {
    _ = frame.mark_left_away(key, List.filled_by(50, at => (37 * key * key) % 512 + at))
    _ = frame.mark_right_away(key, List.filled_by(50, at => (91 * key * key + 500) % 512 + at))
  }

  for at in 0..32 * 32 * 16 {
    added = frame.add(at / 512, at / 16 % 32) catch :keys_are_away {
      refused += 1
      continue
    }

    moves += added.moves.size
  }

  expect (frame.size(), moves, refused) == (15_805, 3791, 579)
}
