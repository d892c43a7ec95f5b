import ./copies { copied }

fn score_of(text: Str, typed: Str) -> Score {
  copied(text, typed, :after_message(0), pause: 3).score()
}

test score_of {
  "mist", "m i s t"  => Score { right: 4, out_of: 4, fumbled: [] }
  "mist", "m . s t"  => Score { right: 3, out_of: 4, fumbled: [:i] }
  "mist", "m i h t"  => Score { right: 3, out_of: 4, fumbled: [:s] }
  "mist", "m i . v"  => Score { right: 2, out_of: 4, fumbled: [:s, :t] }
  "mist", "tt i s t" => Score { right: 3, out_of: 4, fumbled: [:m] }
  "mist", "m iq s t" => Score { right: 4, out_of: 5, fumbled: [] }
  "mist", ""         => Score { right: 0, out_of: 4, fumbled: [:m, :i, :s, :t] }
}

test "a learner who keeps up is scored on what they really did, and practices what they lost" {
  expect copied("etna", ". . n et").score() == Score { right: 1, out_of: 4, fumbled: [:e, :t, :a] }
}
