test "an inbox may grow, but its events can't be changed or removed" {
  var before = Inboxes()
  _ = before.notify("ann", :closed(1, :refused))

  var grown = copy before, changed = copy before, shrunk = copy before
  _ = grown.notify("ann", :closed(2, :refused))
  changed.events.put(("ann", 1), :notice(:closed(1, :approved)))
  shrunk.events.remove(("ann", 1))

  expect grown.only_grew_since(before)
  expect not changed.only_grew_since(before) and not shrunk.only_grew_since(before)
}
