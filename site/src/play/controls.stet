// The keys and on-screen pads that are being held, and what they ask of each crab.
import ../rules/crab { Order }
import ../rules/side { Side }

pub type Move = left | sit | right

// `code` is the key's place on the keyboard, so the three stay side by side in any layout.
pub table Key | code: Str    | cap: Str | side: Side | move: Move {
  a           | "KeyA"       | "A"      | :pink      | :left
  s           | "KeyS"       | "S"      | :pink      | :sit
  d           | "KeyD"       | "D"      | :pink      | :right
  left        | "ArrowLeft"  | "←"      | :blue      | :left
  down        | "ArrowDown"  | "↓"      | :blue      | :sit
  right       | "ArrowRight" | "→"      | :blue      | :right
}

pub fn key_at(code: Str) -> Key? { Key.all.first_where(key => key.code == code) }

// A key is held on the keyboard, or on its pad by a finger or by a pointer, which is a mouse or a
// pen. It's down for as long as any of them has a hold on it. The browser numbers pointers and
// fingers apart.
pub type Holder = keyboard | pointer(Int) | finger(Int)
pub data Hold { key: Key, holder: Holder = :keyboard }

// The holds are in the order that they began.
pub data Controls { holds: List<Hold> = [] }

pub fn Controls.press(edit self, hold: Hold) {
  if not @holds.has(hold) { @holds.push(hold) }
}

pub fn Controls.release(edit self, hold: Hold) { @holds.retain(other => other != hold) }

// What the keys of these sides ask for. If both directions are held, the later one counts.
pub fn Controls.order(self, sides: [Side]) -> Order {
  var order = Order {}
  for hold in @holds {
    if not sides.has(hold.key.side) { continue }
    match hold.key.move {
      :left => order.shuffle = :left
      :right => order.shuffle = :right
      :sit => order.wants_to_sit = true
    }
  }

  order
}

pub fn Controls.first_to_sit(self) -> Side? {
  @holds.first_where(hold => hold.key.move == :sit)?.key.side
}
