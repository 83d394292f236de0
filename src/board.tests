import ./samples { cart_at }

test "carts are drawn with their hatches, bunches and gates" {
  carts = [
    cart_at(:right, depth: 1, hatch: 1, has: "rid", wants: "rrr"),
    cart_at(:left, lane: 2, depth: 1, has: "l", wants: "l"),
    cart_at(:up, lane: 4, depth: 1, hatch: 2, has: "di", wants: "id"),
    cart_at(:down, has: "r", wants: "i"),
    Cart { ..cart_at(:left, lane: 4, depth: 2), has_left: true },
  ]
  var frame = Frame.new((width, height))
  draw(edit frame, carts, 1)
  picture = """
    ╭──────────────────────────────────────   ▲   ──╮
    │ ╭─────────────────╔═══════╗────────╮          ╪
    │ │❁ daisy  ❋ iris  ║░░ 1 ░░║ ✿ ROSE ▶    ·     ▶
    │ ╰─────────────────╚═══════╝────────╯          ╪
    │                                     ╭───▲───╮ │
    │     ·        ·        ·        ·    │❁ DAISY│ │
    │                                     │       │ │
               ╔═══════╗━━━━━━━━┓         │       │ │
    ◀     ·    ◀░░ 2 ░░║ ❀ LILY ┃    ·    │❋ iris │ │
               ╚═══════╝━━━━━━━━┛         │       │ │
    │ ╭───────╮                           ╔═══════╗ │
    │ │✿ ROSE │    ·        ·        ·    ║░░ 3 ░░║ │
    │ │       │                           ╚═══════╝ │
    │ ╔═══════╗                                     │
    │ ║░░ 4 ░░║    ·        ·        ·        ·     │
    │ ╚═══▼═══╝                                     │
    ╰──╫╫ ▼ ╫╫──────────────────────────────────────╯
    """
  expect frame.text().lines() == picture.lines()
}

test "a clear crossing has flowers on every square" {
  var frame = Frame.new((width, height))
  draw(edit frame, [Cart { ..cart_at(:left), has_left: true }], none)
  expect frame.text().count("\u{2572}│\u{2571}") == 25 and frame.text().contains("✿ ✿ ✿    ❋ ❋ ❋")
}
