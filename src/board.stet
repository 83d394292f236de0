// Draws the crossing. Shapes and letters say all that the colors do.
import extra/tui { Color, Frame, Style }
import ./cart { Cart, Direction, Flower, Square, side }

const square_width = 9
const square_height = 3
const curb_width = 2

pub const width = side * square_width + 2 * curb_width
pub const height = side * square_height + 2

// The board has its own background, so that it suits both light and dark terminals.
const cobbles: Color = :numbered(235)
const stone: Color = :numbered(242)
const wood: Color = :numbered(137)
const floorboards: Color = :numbered(237)
const awning: Color = :numbered(223)
const ready: Color = :numbered(114)
const highlight: Color = :numbered(51)

// Each row of a box has a left end, a middle and a right end.
type Outline = [[Str; 3]; 3]

const thin: Outline = [["╭", "─", "╮"], ["│", " ", "│"], ["╰", "─", "╯"]]
const thick: Outline = [["┏", "━", "┓"], ["┃", " ", "┃"], ["┗", "━", "┛"]]
const double: Outline = [["╔", "═", "╗"], ["║", " ", "║"], ["╚", "═", "╝"]]

table arrow(direction: Direction) -> Str {
  :left  => "◀"
  :right => "▶"
  :up    => "▲"
  :down  => "▼"
}

pub table blossom(flower: Flower) -> Str {
  :rose  => "✿"
  :iris  => "❋"
  :lily  => "❀"
  :daisy => "❁"
}

table petal_color(flower: Flower) -> Color {
  :rose  => :numbered(204)
  :iris  => :numbered(141)
  :lily  => :numbered(255)
  :daisy => :numbered(220)
}

pub fn flower_style(flower: Flower) -> Style {
  Style { color: :numbered(16), background: petal_color(flower) }
}

// A rectangle of the terminal's cells.
data Area { left: Int, top: Int, width: Int, height: Int }

// The area from one square to another, including both.
fn area_between(a: Square, b: Square) -> Area {
  Area {
    left: curb_width + min(a.column, b.column) * square_width,
    top: 1 + min(a.row, b.row) * square_height,
    width: ((a.column - b.column).abs() + 1) * square_width,
    height: ((a.row - b.row).abs() + 1) * square_height,
  }
}

fn area_of(square: Square) -> Area { area_between(square, square) }

fn Area.middle_of_edge(self, edge: Direction) -> (Int, Int) {
  match edge {
    :left => (@left, @top + @height / 2)
    :right => (@left + @width - 1, @top + @height / 2)
    :up => (@left + @width / 2, @top)
    :down => (@left + @width / 2, @top + @height - 1)
  }
}

fn draw_box(edit frame: Frame, area: Area, outline: Outline, style: Style) {
  for row in 0..area.height {
    [start, middle, end] = outline[if row == 0 { 0 } else if row < area.height - 1 { 1 } else { 2 }]
    frame.put(area.left, area.top + row, "{start}{middle.repeat(area.width - 2)}{end}", style)
  }
}

fn draw_centered(edit frame: Frame, square: Square, text: Str, style: Style) {
  area = area_of(square)
  frame.put(
    area.left + (area.width - text.char_count()) / 2,
    area.top + area.height / 2,
    text,
    style,
  )
}

fn draw_street(edit frame: Frame) {
  style = Style { color: stone, background: cobbles }
  draw_box(edit frame, Area { left: 0, top: 0, width, height }, thin, style)
  for row in 0..side {
    for column in 0..side {
      draw_centered(edit frame, Square { column, row }, "·", style)
    }
  }
}

// The crossing blooms once it's clear.
fn draw_flower_bed(edit frame: Frame) {
  for row in 0..side {
    for column in 0..side {
      flower = Flower.all[(row + column) % Flower.all.size]
      (middle, top) = area_of(Square { column, row }).middle_of_edge(:up)
      petals = Style { color: petal_color(flower), background: cobbles }
      frame.put(middle - 2, top + 1, "{blossom(flower)} ".repeat(3), petals)
      frame.put(middle - 1, top + 2, "\u{2572}│\u{2571}", Style { ..petals, color: ready })
    }
  }
}

// A gate is barred until a cart that's bound for it has its order.
fn draw_gate(edit frame: Frame, bound: Cart, is_open: Bool) {
  style = Style { color: if is_open { ready } else { wood }, background: cobbles, bold: is_open }
  (column, row) = area_of(bound.lane_square(0)).middle_of_edge(bound.heading)
  sign = arrow(bound.heading)
  if bound.heading.is_horizontal {
    curb = if bound.heading is :left { 0 } else { width - 1 }
    bar = if is_open { " " } else { "╪" }
    for offset, part in [bar, sign, bar] { frame.put(curb, row - 1 + offset, part, style) }
  } else {
    curb = if bound.heading is :up { 0 } else { height - 1 }
    bars = if is_open { "  " } else { "╫╫" }
    frame.put(column - 3, curb, "{bars} {sign} {bars}", style)
  }
}

fn draw_cart(edit frame: Frame, shown: Cart, number: Int, is_selected: Bool) {
  paint = if is_selected { highlight } else if shown.has_order() { ready } else { wood }
  style = Style { color: paint, background: floorboards, bold: is_selected }
  (nose, tail) = (shown.lane_square(shown.depth), shown.lane_square(shown.depth + shown.length - 1))
  draw_box(edit frame, area_between(nose, tail), if is_selected { thick } else { thin }, style)

  hatch_style = Style { ..style, color: if is_selected { highlight } else { awning }, bold: true }
  draw_box(edit frame, area_of(shown.hatch_square()), double, hatch_style)
  draw_centered(edit frame, shown.hatch_square(), "░░ {number} ░░", Style {
    ..hatch_style,
    reverse: is_selected,
  })

  for slot, bunch in shown.bunches {
    behind_nose = if slot < shown.hatch { slot } else { slot + 1 }
    name = if slot == 0 { bunch.name.upper_ascii() } else { "{bunch.name}" }
    label = "{blossom(bunch)} {name}".pad_end(square_width - 2)
    draw_centered(edit frame, shown.lane_square(shown.depth + behind_nose), label, Style {
      ..flower_style(bunch),
      bold: slot == 0,
    })
  }

  (column, row) = area_of(nose).middle_of_edge(shown.heading)
  frame.put(column, row, arrow(shown.heading), style)
}

pub fn draw(edit frame: Frame, carts: [Cart], selected: Size?) {
  draw_street(edit frame)
  if carts.all(each => each.has_left) { draw_flower_bed(edit frame) }
  for index, shown in carts {
    if shown.has_left { continue }

    is_open = carts.any(other => {
      (other.heading, other.lane) == (shown.heading, shown.lane)
        and not other.has_left
        and other.has_order()
    })

    draw_gate(edit frame, shown, is_open)
    draw_cart(edit frame, shown, index + 1, selected == index)
  }
}
