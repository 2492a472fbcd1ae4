expect file_stem(" Plan B: fewer/flatter! ") == "plan-b-fewer-flatter"
expect file_stem("../.") == ""

// These differ only in their vowel signs, which Unicode doesn't count as letters.
expect file_stem("काम") != file_stem("कोम")
