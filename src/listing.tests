import ./command { Request }

test "a change is listed in the words that ask for it" (change: Change) {
  words = request_for(change)
  expect (Request.read(words) else panic("that's a request")).command() == :change(change)
}
