// A radio button that's drawn as a tile, with a hint under its label.
pub view Choice(
  group: Literal,
  label: Str,
  hint: Str,
  is_chosen: Bool,
  on.choose,
  is_disabled: Bool = false,
) {
  <label class="choice">
    <input
      type="radio"
      name={group}
      aria-label={label}
      aria-description={hint}
      checked={is_chosen}
      disabled={is_disabled}
      on.change={on.choose()}
    />
    <b>{label}</b>
    <small>{hint}</small>
  </label>
}
