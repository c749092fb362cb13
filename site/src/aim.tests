import ./samples { at, sample_turn, to }

expect assess(sample_turn(), "  ") == :blank
expect assess(sample_turn(), "nobl") == :unfinished(at("noble"))
expect assess(sample_turn(), "noblz") == :unknown(at("nobody"))
expect assess(sample_turn(), "nook") == :foul(to("nook"), :too_few_letters)
expect assess(sample_turn(), " Noble ") == :legal(to("noble"), :passed(at("noble") + 300))
expect assess(sample_turn(), "élan") == :unknown(at("zygote"))

// The beginning of an extra word points to where that word counts from.
expect assess(sample_turn(), "performanc") == :unfinished(at("perform"))

test "every extra word is recognized too, and is unfinished until then" {
  turn = sample_turn()
  for extra, text in vocabulary.extras {
    expect assess(turn, " {text.upper_ascii()} ") is :legal(word, _) | :foul(word, _)
      and word == :extra(extra)
    expect assess(turn, text.first_bytes(text.size - 1)) is not :unknown(_)
  }
}

test "every entry is recognized in capitals, and with spaces around it" {
  turn = sample_turn()
  for entry, word in dictionary.words {
    expect assess(turn, " {word.upper_ascii()} ") == assess(turn, word)
    expect assess(turn, word).place() == entry
  }
}
