import ./helpers { at, sample_turn }

expect assess(sample_turn(), "  ") == :blank
expect assess(sample_turn(), "nobl") == :unfinished(at("noble"))
expect assess(sample_turn(), "noblz") == :unknown(at("nobody"))
expect assess(sample_turn(), "nook") == :foul(at("nook"), :too_few_letters)
expect assess(sample_turn(), " Noble ") == :legal(at("noble"), :passed(at("noble") + 300))
expect assess(sample_turn(), "élan") == :unknown(at("zygote"))

test "every word is recognized in capitals, and with spaces around it" {
  turn = sample_turn()
  for entry, word in dictionary.words {
    expect assess(turn, " {word.upper_ascii()} ") == assess(turn, word)
    expect assess(turn, word).place() == entry
  }
}
