// What the programs in this folder share: their ways to fail, and the size that they're given.

pub data WrongAnswer { input: Text, step: Text }
pub data OverLimit { input: Text, step: Text }

// Fails unless a step gave the right answer for the named input.
pub fn check(is_right: Bool, input: Str, step: Str) {
  if not is_right { fail WrongAnswer { input, step } }
}

// Returns the program's argument, or the usual size if it has none.
pub fn size_argument(usual: Size) -> Size {
  match Env.args() {
    [argument] => argument.to_int() else panic("the size has to be a number")
    else => usual
  }
}
