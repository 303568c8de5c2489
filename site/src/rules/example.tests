import ./advice { fix_all }
import ./measures { flaw_in }
import ./survey { survey }

expect flaw_in(example()) is none

test "every problem in the example can be fixed" {
  expect not survey(example()).is_empty()
  expect survey(fix_all(example())).is_empty()
}
