import ./examples { design_of, part }

// Parts 0 to 2 differ only in their numbers, so their copies are alike, and part 3 is heavier.
type Pin = Int where 0 <= it <= 3
type Step = toggle(Pin) | put_all_back | touch(position: Pin)

fn pin(id: Id) -> Part {
  Part { ..part(id, if id == 3 { 2 } else { 1 }), name: "Pin", number: "{id}" }
}

test "each part brings one copy, and takes back one at most, and never one that's been touched" (
  steps: List<Step>,
) {
  ledger = design_of([0, 1, 2, 3].map(id => :part(pin(id)))).ledger()
  var draft = ChangeDraft {}, untouched = List<Mass>(), touched = Set<Int>()
  for step in steps {
    var ids = copy draft.replaces
    match step {
      :toggle(id) => if ids.has(id) { ids.retain(other => other != id) } else { ids.push(id) }
      :put_all_back => ids.clear()
      :touch(position) => if edit draft.adds.get(position) is some(new) and touched.add(new.slot) {
        untouched.remove(
          untouched.find_where(mass => mass == new.part.mass) else panic("it was untouched")
        )
        new.part.quantity = 5
      }
    }

    for id in ids.filter(it => not draft.replaces.has(it)) { untouched.push(pin(id).mass) }
    for id in draft.replaces.filter(it => not ids.has(it)) {
      if untouched.find(pin(id).mass) is some(at) { untouched.remove(at) }
    }

    draft.set_replaced(ids, ledger)
    expect draft.adds.count(new => touched.has(new.slot)) == touched.size
    expect draft.adds
        .filter(new => not touched.has(new.slot))
        .filter_map(new => new.part.mass)
        .sorted()
      == untouched.sorted()
  }
}
