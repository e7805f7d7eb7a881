// For the programs in test/, which can't use `expect`.

pub fn check(is_right: Bool, rule: Str) {
  if not is_right { panic("this should be true: {rule}") }
}
