expect shared("melon", "lemon") == "elmno".bytes
expect shared("melon", "pencil") == "eln".bytes
expect shared("banana", "canal") == "an".bytes
expect shared("zebra", "azure") == "aerz".bytes
expect shared("", "melon").is_empty()
