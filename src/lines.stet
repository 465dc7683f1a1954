// What the proofs need to know of a KeyQueue, which its library doesn't claim.
import shared_state { KeyQueue }

pub fn pop_front(edit line: KeyQueue<Text>) -> Text? {
  claim if result is some(first) { (old line).has(first) }
  claim every url: Text { line.has(url) == ((old line).has(url) and url != result) }

  first = try line.first()
  if not line.has(first) { panic("a queue has its first key") }
  line.remove(first)
  first
}
