type Action = add_panel | add_seam | remove_panel(u8) | remove_seam(u8) | undo(u8)

// A seam knows its panel by id, so an id that was used again would move it to another panel.
test "no id is given out twice, and Undo loses nothing, in any order" (actions: List<Action>) {
  var work = Job {}, given = List<Int>(), bin = List<(Int, Removed)>()
  for step in actions {
    match step {
      :add_panel => given.push(work.add_panel(none))
      :add_seam => given.push(work.add_seam(none))
      :remove_panel(pick) | :remove_seam(pick) => {
        id = given.get(Int(pick) % (given.size + 1)) else continue
        removed = if step is :remove_panel(_) {
          work.remove_panel(id)
        } else {
          work.remove_seam(id)
        }

        if removed is some(entry) { bin.push((id, entry)) }
      }
      :undo(pick) => if not bin.is_empty() { work.restore(bin.remove(Int(pick) % bin.size).1) }
    }

    ids = work.panels.map(entry => entry.id) + work.seams.map(entry => entry.id)
    expect (ids + bin.map(binned => binned.0)).sorted() == given.sorted()
    expect Set.of(given).size == given.size
  }
}

test "a new panel doesn't take a name that's in use, or a removed panel's id" {
  var work = Job {}
  ids = [work.add_panel(none), work.add_panel(none), work.add_panel(none)]
  for id in [ids[0], ids[2]] { _ = work.remove_panel(id) }
  expect not ids.has(work.add_panel(none))
  expect work.panels.map(entry => entry.name) == ["Panel 2", "Panel 3"]
}
