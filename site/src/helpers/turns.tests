// Lists of turns, and the positions that tests begin from.
import ../nights/chapter { Chapter }
import ../nights/two_keys
import ../rules/night { Move, Night, Turn }
import ../search/way_out { best_way_out }
import ../story/chronicle { Chronicle, tell }

// Each pair is a self's place among the columns, and its move.
pub fn turns_of(moves: [(Int, Move)]) -> List<Turn> {
  moves.map(((who, move)) => Turn { who, move })
}

// The first night, after these moves.
pub fn told_after(moves: [(Int, Move)]) -> Chronicle { tell(two_keys.night, turns_of(moves)) }

// The flame's own way through a whole night or dream.
pub fn best_way(chapter: Chapter) -> List<Turn> {
  way = best_way_out(chapter.palace, Night(chapter.palace)) else panic("there's no way out")
  way.turns
}

// Every night and dream begins at a mirror.
pub const divided = turns_of([(0, :step_both_ways)])

// On the first night, each self has borrowed a key and used it, which leaves 14 wax.
pub const both_keys_used =
  divided + turns_of([(0, :perform(0)), (0, :perform(1)), (1, :perform(4)), (1, :perform(5))])

// They have then come down to the gate, with 10 wax left.
pub const met_with_two_keys = both_keys_used
  + turns_of([(0, :walk(:cloakroom)), (0, :walk(:hall)), (1, :walk(:pantry)), (1, :walk(:hall))])

// Amber has then paced to the Pantry and back, and is at the gate if the wax is even. The night is
// lost once there's less than 6.
pub fn paced_until_wax_is(wax: Int) -> List<Turn> {
  paces: List<(Int, Move)> = [(0, :walk(:pantry)), (0, :walk(:hall))]
  met_with_two_keys + turns_of(List.filled_by(10 - wax, pace => paces[pace % 2]))
}

pub const paced_until_dark = paced_until_wax_is(0)

// On the third night, one self has spent its coin, and then gone on until it's shut in.
pub const paid_the_sibyl = turns_of([(0, :step(:left)), (0, :perform(0))])
pub const at_the_jetty = paid_the_sibyl + turns_of([(0, :walk(:orangery)), (0, :walk(:jetty))])
pub const in_the_cistern = at_the_jetty + turns_of([(0, :walk(:cistern))])
