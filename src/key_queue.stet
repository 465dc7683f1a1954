// What the proofs need to know of a KeyQueue, which its library doesn't claim.
import shared_state { KeyQueue }

pub fn pop_front(edit queue: KeyQueue<Text>) -> Text? {
  claim if result is some(first) { (old queue).has(first) }
  claim every url: Text { queue.has(url) == ((old queue).has(url) and url != result) }

  first = try queue.first()
  if not queue.has(first) { panic("a queue has its first key") }
  queue.remove(first)
  first
}
