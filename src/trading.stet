// Who meets whom, and how their bunches change hands.
import ./cart { Cart, Flower }
import ./geometry { are_meeting }

// How many bunches of this flower there are, including those that have been driven away.
pub spec fn stock(carts: [Cart], flower: Flower) -> Int {
  carts.sum(each => each.bunches.count(bunch => bunch == flower))
}

// Whether the mover has made one swap with each partner in turn, and no other bunch has moved.
pub spec fn swapped_once_each(before: [Cart], after: [Cart], mover: Int, partners: [Size]) -> Bool {
  require after.size == before.size, 0 <= mover < before.size
  require every partner in partners { partner < before.size }

  // All the bunches that pass through the mover's hands, in order.
  queue = before[mover].bunches + partners.map(partner => before[partner].bunches[0])
  after[mover].bunches == queue[partners.size..]
    and (every turn, partner in partners {
      after[partner].bunches == before[partner].bunches[1..] + [queue[turn]]
    })
    and (every index in 0..before.size {
      index == mover or partners.has(index) or after[index].bunches == before[index].bunches
    })
}

pub spec fn is_rising(indexes: [Size]) -> Bool {
  every later in 0..indexes.size {
    every earlier in 0..later { indexes[earlier] < indexes[later] }
  }
}

pub proof fn rising_lists_agree(a: [Size], b: [Size]) {
  require is_rising(a), is_rising(b), every index: Size { a.has(index) == b.has(index) }
  decreases a.size
  claim a == b

  if a.size > 0 and b.size > 0 { rising_lists_agree(a[1..], b[1..]) }
}

// Lists the carts whose hatches touch this one's, lowest first.
pub fn partners_of(carts: [Cart], mover: Size) -> List<Size> {
  require mover < carts.size
  claim every partner in result { partner < carts.size and partner != mover }
  claim every index, other in carts { result.has(index) == are_meeting(carts[mover], other) }
  claim is_rising(result)

  var partners = List<Size>()
  for index, other in carts {
    if carts[mover].touches_hatch_of(other) { partners.push(index) }
  }

  partners
}

fn swap_fronts(edit carts: List<Cart>, a: Size, b: Size) {
  require a < carts.size, b < carts.size, a != b
  claim every flower: Flower { stock(carts, flower) == stock(old carts, flower) }

  (from_a, from_b) = (carts[a].bunches[0], carts[b].bunches[0])
  carts[a].trade_front_for(from_b)
  carts[b].trade_front_for(from_a)
}

pub fn swap_with_each(edit carts: List<Cart>, mover: Size, partners: [Size]) {
  require mover < carts.size
  proved require every partner in partners { partner < carts.size and partner != mover }
  proved require is_rising(partners)
  claim carts.size == old carts.size
  claim every index, before in old carts {
    carts[index].length == before.length
      and carts[index] == Cart { ..before, bunches: carts[index].bunches }
  }

  claim swapped_once_each(old carts, carts, mover, partners)
  claim every flower: Flower { stock(carts, flower) == stock(old carts, flower) }

  for turn, partner in partners {
    invariant carts.size == old carts.size
    invariant swapped_once_each(old carts, carts, mover, partners[..turn])

    swap_fronts(edit carts, mover, partner)
  }
}
