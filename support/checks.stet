// What the scripts in test/ check with, since only a test can say `expect`.
import runtime

pub data WrongAnswer { what: Text }

pub fn check(is_right: Bool, what: Str) {
  if not is_right { fail WrongAnswer { what } }
}

// Returns how many more bytes the enclosing `tasks.isolated` allows.
pub fn memory_left() -> Int {
  runtime.read(:memory_left) else panic("this runs under a limit")
}
