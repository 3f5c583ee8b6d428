// Fields with their labels. If what's typed is refused, Stet puts the reason after the label,
// inside the div.

pub view Field(label: Str, ...input) {<div><label>{label} <input .../></label></div>}

pub view TextArea(label: Str, ...textarea) {
  <div><label>{label} <textarea ...></textarea></label></div>
}
