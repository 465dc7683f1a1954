pub fn is_empty(store: AnswerStore) -> Bool {
  store.entries.is_empty() and store.spares.is_empty() and store.spare_order.is_empty()
}

pub fn spare_count(store: AnswerStore) -> Int { store.spares.size() }
