// Fields with their labels. If what's typed is refused, Stet puts the reason after the label,
// inside the div.

pub view Field(label: Str, ...input) {<div><label>{label} <input .../></label></div>}

// The children are a hint, to go under it.
pub view TextArea(label: Str, children: view(), ...textarea) {
  <div><label>{label} <textarea ...></textarea></label>children()</div>
}
