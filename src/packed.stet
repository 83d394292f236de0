// The rules again, on jams that are packed into one word, so that a search can try millions of
// moves a second. packed.tests compares them with the real ones in jam.stet.
import ./cart { Cart, Flower, Square, side }
import ./jam { Jam, Move }

// All that moves can change. Each cart has a field, which holds its place and then its bunches,
// front first. That's a bit for each cart and two for each square, so a full crossing takes 62.
pub type State = u64

const place_bits = 3
const place_mask: u64 = 7
const flower_bits = 2
const flower_mask: u64 = 3

// The place of a cart that has left. Any other place is a depth.
const gone = 7

// A set of squares, with a bit for each.
type Squares = u32

// What a cart occupies and reaches at one depth.
data Stop { body: Squares, ahead: Squares, hatch: Squares, beside_hatch: Squares }

// What never changes about a cart.
data Track {
  offset: Size,  // of its field
  load_bits: Size,
  stops: List<Stop>,  // by depth
  filled_loads: u64,  // has a bit for each arrangement of bunches that fills its order
}

pub type Rules { tracks: List<Track> }

fn squares_where(is_member: fn(Square) -> Bool) -> Squares {
  var squares: Squares = 0
  for row in 0..side {
    for column in 0..side {
      if is_member(Square { column, row }) { squares |= 1 << (row * side + column) }
    }
  }

  squares
}

fn stops_of(take trial: Cart) -> List<Stop> {
  List.filled_by(trial.max_depth() + 1, depth => {
    trial.depth = depth
    Stop {
      body: squares_where(square => trial.covers(square)),
      ahead: squares_where(square => trial.depth_of(square) is some(other) and other < depth),
      hatch: squares_where(square => square == trial.hatch_square()),
      beside_hatch: squares_where(square => square.is_beside(trial.hatch_square())),
    }
  })
}

fn filled_loads(take trial: Cart) -> u64 {
  var loads: u64 = 0
  for load in 0..1 << (flower_bits * trial.bunches.size) {
    for slot in 0..trial.bunches.size {
      trial.bunches[slot] = Flower.all[(load >> (flower_bits * slot)) & Int(flower_mask)]
    }

    if trial.has_order() { loads |= 1 << load }
  }

  loads
}

pub fn Rules.new(crossing: Jam) -> Rules {
  var tracks = List<Track>(), offset = 0
  for each in crossing.carts {
    load_bits = flower_bits * each.bunches.size
    tracks.push(Track {
      offset,
      load_bits,
      stops: stops_of(each),
      filled_loads: filled_loads(each),
    })

    offset += place_bits + load_bits
  }

  Rules { tracks }
}

// The jam has to be the one that these rules were made for, or follow from it by moves.
pub fn Rules.pack(self, crossing: Jam) -> State {
  var state: State = 0
  for index, each in crossing.carts {
    var field = u64(if each.has_left { gone } else { each.depth })
    for slot, bunch in each.bunches {
      field |= u64(Int(bunch)) << (place_bits + flower_bits * slot)
    }

    state |= field << @tracks[index].offset
  }

  state
}

fn Track.place(self, state: State) -> Int { Int((state >> @offset) & place_mask) }

fn Track.with_place(self, state: State, place: Int) -> State {
  (state & ~(place_mask << @offset)) | (u64(place) << @offset)
}

fn Track.load(self, state: State) -> u64 {
  (state >> (@offset + place_bits)) & ((1 << @load_bits) - 1)
}

fn Track.after_trade(self, state: State, received: u64) -> State {
  load = @load(state)
  traded = (load >> flower_bits) | (received << (@load_bits - flower_bits))
  state ^ ((load ^ traded) << (@offset + place_bits))
}

fn Track.has_order(self, state: State) -> Bool { ((@filled_loads >> @load(state)) & 1) == 1 }

pub fn Rules.is_cleared(self, state: State) -> Bool {
  @tracks.all(track => track.place(state) == gone)
}

fn Rules.after_slide(self, start: State, mover: Track, to: Int) -> State {
  var state = mover.with_place(start, to)
  for other in @tracks {
    place = other.place(state)
    if place != gone and (other.stops[place].hatch & mover.stops[to].beside_hatch) != 0 {
      (given, received) = (mover.load(state) & flower_mask, other.load(state) & flower_mask)
      state = other.after_trade(mover.after_trade(state, received), given)
    }
  }

  state
}

fn Rules.occupied(self, state: State) -> Squares {
  var squares: Squares = 0
  for track in @tracks {
    if track.place(state) != gone { squares |= track.stops[track.place(state)].body }
  }

  squares
}

fn Track.can_leave(self, state: State, occupied: Squares) -> Bool {
  @place(state) != gone and @has_order(state) and (@stops[@place(state)].ahead & occupied) == 0
}

// Calls `visit` with each state that follows when one cart leaves.
pub fn Rules.each_exit(self, state: State, visit: fn(State)) {
  occupied = @occupied(state)
  for track in @tracks {
    if track.can_leave(state, occupied) { visit(track.with_place(state, gone)) }
  }
}

// Calls `visit` with each legal move, and the state that it leads to.
pub fn Rules.each_move(self, state: State, visit: fn(Move, State)) {
  occupied = @occupied(state)
  for mover, track in @tracks {
    depth = track.place(state)
    if depth == gone { continue }
    if track.can_leave(state, occupied) { visit(:leave(mover), track.with_place(state, gone)) }

    others = occupied ^ track.stops[depth].body
    var nearest = depth, farthest = depth
    while nearest > 0 and (track.stops[nearest - 1].body & others) == 0 { nearest -= 1 }
    while track.stops.get(farthest + 1) is some(stop) and (stop.body & others) == 0 {
      farthest += 1
    }

    for to in nearest..=farthest {
      if to != depth { visit(:slide(mover, to), @after_slide(state, track, to)) }
    }
  }
}
