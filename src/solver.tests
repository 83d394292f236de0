import random
import /test/plain
import ./samples { cart_at, courier_jam, random_jam }

const ample = 1_000_000

test "a cart that could leave stays to carry flowers between the others" {
  :plan(moves) = solve(courier_jam(), ample) else panic("no plan")
  expect moves[0] is :slide(_, _)
    and moves.size == 6
    and plain.search(courier_jam()) == :shortest(6)
}

test "a jam is a dead end once the cart that has to carry flowers has left" {
  var crossing = courier_jam()
  crossing.leave(1)
  expect solve(crossing, ample) == :dead_end
}

test "a search that runs out doesn't report a dead end" {
  expect solve(courier_jam(), each(0..10)) == :ran_out
}

test "an empty crossing needs no moves" { expect solve(Jam.new(), 0) == :plan([]) }

test "the check rejects a plan that's unfinished or breaks a rule" {
  crossing = Jam.of([cart_at(:left)])
  expect clears(crossing, [:slide(0, 1), :leave(0)])
  expect not clears(crossing, [:slide(0, 1)])
  expect not clears(crossing, [:slide(0, 4), :leave(0)])
  expect not clears(crossing, [:leave(0), :leave(1)])
}

test "plans are as short as a plain search's, dead ends are real, and the limit is exact" {
  set_time_limit(120s)
  var plans = 0, dead_ends = 0
  for seed in 0..200 {
    var rng = random.new(seed)
    crossing = random_jam(edit rng, 2 + seed % 3)
    match solve(crossing, ample) {
      :plan(moves) => {
        expect plain.search(crossing) == :shortest(moves.size)
        plans += 1
      }
      :dead_end => {
        :no_plan(positions) = plain.search(crossing) else panic("it isn't a dead end")

        // The search has to see every one of them to know that.
        expect solve(crossing, positions) == :dead_end
        expect solve(crossing, positions - 1) == :ran_out
        dead_ends += 1
      }
      :ran_out => panic("a small jam ran the search out")
    }
  }

  expect plans >= 30 and dead_ends >= 30
}
