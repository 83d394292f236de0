// How hard a jam is, going by the number of moves in its shortest solution.

pub type Rating = gentle | busy | tangled | gridlock

pub table for_solution(moves: Size) -> Rating {
  0..=9   => :gentle
  10..=13 => :busy
  14..=17 => :tangled
  else    => :gridlock
}

pub table harder(rating: Rating) -> Rating {
  :gentle               => :busy
  :busy                 => :tangled
  :tangled or :gridlock => :gridlock
}

pub table easier(rating: Rating) -> Rating {
  :gentle or :busy => :gentle
  :tangled         => :busy
  :gridlock        => :tangled
}

expect [9, 10, 13, 14, 17, 18].map(moves => for_solution(moves))
  == [:gentle, :busy, :busy, :tangled, :tangled, :gridlock]

expect Rating.all.map(each => harder(each)) == [:busy, :tangled, :gridlock, :gridlock]
expect Rating.all.map(each => easier(each)) == [:gentle, :gentle, :busy, :tangled]
