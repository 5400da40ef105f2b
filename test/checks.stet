// What the scripts in this folder share. They're programs, so they can't use `expect`.

pub fn insist(holds: Bool, rule: Str) {
  if not holds { panic("broken: {rule}") }
}
