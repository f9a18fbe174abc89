// Decides which offsets get lanes. The whole rule is here, and it only matters for speed.
//
// Each edge that has no lane votes for its offset, for as long as its cost would fit in one. An
// offset competes for one pair of lanes, and wins it once it has enough votes.
import ./lanes { Lane, Lanes, Offset, max_lane_cost }
import ./limits { max_nodes }

// The votes for the offsets that are commonest.
pub type Votes { candidates: [Candidate; candidate_count] = [Candidate {}; candidate_count] }
  // Fewer votes than this win lanes on the largest map.
  claim every candidate in @candidates { candidate.votes <= max_nodes }

type Candidate { offset: i32 = 0, votes: u32 = 0 }

const candidate_count = 16

// An offset has won this lane and its opposite.
pub data Win { offset: Offset, lane: Lane }

pub fn Votes.new() -> Votes { Votes {} }

// Counts an edge that has no lane, and returns what its offset has won by that, if anything.
pub inline fn Votes.add(edit self, lanes: Lanes, from: Int, to: Int, cost: Int) -> Win? {
  proved require 0 <= from < lanes.node_count() and 0 <= to < lanes.node_count()
  claim if result is some(win) {
    win.offset > 0 and win.offset == (to - from).abs() and lanes.offsets[win.lane] >= 0
  }

  offset = try offset_voted_for(from, to, cost)
  lane = try lane_to_compete_for(lanes, offset)
  slot = try @slot_for(offset)
  votes = @candidates[slot].votes + 1
  if not are_enough(votes, lanes, lane) {
    @candidates[slot] = Candidate { offset, votes }
    return none
  }

  @candidates[slot] = Candidate {}
  Win { offset, lane }
}

// Stops counting an edge that had this cost, so that one that's set again and again counts once.
pub inline fn Votes.withdraw(edit self, from: Int, to: Int, cost: Int) {
  proved require 0 <= from < max_nodes and 0 <= to < max_nodes

  offset = offset_voted_for(from, to, cost) else return

  // The count may already have let this vote go, to make room for other offsets.
  slot = @candidates.find_where(candidate => candidate.offset == offset) else return
  if @candidates[slot].votes > 0 { @candidates[slot].votes -= 1 }
}

inline fn offset_voted_for(from: Int, to: Int, cost: Int) -> Offset? {
  if cost > max_lane_cost or from == to { none } else { Offset.of((to - from).abs()) }
}

// Any offset can have a free pair. Once every lane is open, only a pair that spans over half of the
// map can be taken, like those of a first row that wraps round to the last, and only by an offset
// that doesn't. So each pair changes hands once at most.
inline fn lane_to_compete_for(lanes: Lanes, offset: Offset) -> Lane? {
  if lanes.offsets.find(0) is some(free) { return free }
  if offset <= lanes.node_count() / 2 < lanes.reach {
    lanes.offsets.find(lanes.reach)
  } else {
    none
  }
}

// It takes as many votes as the square root of the number of nodes, so that a few doors or stairs
// can't take the lanes from a floor. To take an open pair, it also takes as many as the edges that
// the pair could ever hold.
inline fn are_enough(votes: Int, lanes: Lanes, lane: Lane) -> Bool {
  holder = lanes.offsets[lane]
  votes * votes >= lanes.node_count()
    and (holder == 0 or votes >= 2 * (lanes.node_count() - holder))
}

// Returns where an offset is counted. If there's no room, every candidate loses a vote instead.
// This is the Misra-Gries count, which never loses an offset that's common.
inline fn Votes.slot_for(edit self, offset: Offset) -> Int? {
  if @candidates.find_where(candidate => candidate.offset == offset) is some(slot) { return slot }
  if @candidates.find_where(candidate => candidate.votes == 0) is some(slot) { return slot }
  for edit candidate in @candidates { candidate.votes -= 1 }
  none
}
