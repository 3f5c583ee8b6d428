// A box that picks one row. A data table's own selection would put one on every row, and only some
// of a report's can be picked.
pub view Tick(edit ticked: Set<Text>, id: Text, label: Text) {
  <input
    type="checkbox"
    aria-label={label}
    checked={@ticked.has(id)}
    on.change={if checked { _ = @ticked.add(id) } else { _ = @ticked.swap_remove(id) }}
  />
}
