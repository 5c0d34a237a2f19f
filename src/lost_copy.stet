// A copy that stopped counting before its review was handed back, and how its holder is told.
import ./round { CopyNumber }

pub data LostCopy { number: CopyNumber, loss: Loss }

pub table Loss | news: Str {
  canceled     | "was canceled, since its author dropped out"
  taken_back   | "was taken back"
}
