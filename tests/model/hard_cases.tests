// Random calls could agree with the model just by being easy. So a run tallies the hard cases that
// it comes to, and a test expects those that it was written for.
import pairslots { NotTraded }

pub data HardCases {
  // Adding.
  longest_chain: Int = 0,
  longest_tie: Int = 0,  // The longest chain that had to win a tie.
  pinned_adds: Int = 0,  // Refusals because of pins.
  away_adds: Int = 0,    // Refusals because keys are away.

  // Emptying.
  empties_with_chains: Int = 0,
  pinned_empties: Int = 0,           // Refusals because a pair's chains were pinned.
  longest_exit_among_pins: Int = 0,  // The longest chain in a table that had pins.
  came_back: Int = 0,                // Moves of pairs that ended where they began.

  // Marking and closing.
  bans_with_chains: Int = 0,
  bans_undone: Int = 0,  // Refusals after some pair had been put back.

  // Trading.
  largest_trade: Int = 0,
  refused_trades: List<NotTraded> = [],
}
