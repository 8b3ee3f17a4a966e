import ./computer { Depth }

// Who plays a color. The computer's levels differ in how many turns they look ahead.
pub table Player | depth: Depth? {
  human          | none
  easy           | 1
  medium         | 2
  hard           | 4
  expert         | 6
}
