// `chain import` and `chain built-in`, and the list that the trainer then uses.
import bytes
import server/scenarios {
  CommandResult, check_all_or_nothing, check_concurrent, read_file, read_file_bytes, run_command,
  write_file,
}
import /src/driver { escape, listed, recall }
import /src/notebook { Entry, Notebook }
import /src/samples { chain_of }
import /src/sounds { Word }
import ./harness { add, expect_mine, notebook_file, on_machine, press, quit, screen, start, stop }

test "an imported list is used until the user goes back, and chains keep their words"
    with scenarios {
  on_machine(() => {
    write_file("mine.txt", "SEESAW  S IY1 S AO2\nquay K\neye AY1\n")
    expect run_command("import mine.txt") == CommandResult { stdout: "Imported 2 words.\n" }
    scenarios.remove_file("mine.txt")

    first = start()
    press(first, "007\rsauce", "isn't in the list")
    press(first, "{escape}seesaw ", "quay covers 7")
    quit(first)

    expect run_command("built-in") == CommandResult { stdout: "Using the built-in words.\n" }
    second = start()
    press(second, "\r", "seesaw")
    press(second, "key ", "Complete.")
  })
}

test "a list that's imported while the trainer runs is used from the next start" with scenarios {
  on_machine(() => {
    first = start()
    press(first, "71\r", "2 digits to cover")
    write_file("list.txt", "zzz K T")
    expect run_command("import list.txt") == CommandResult { stdout: "Imported 1 word.\n" }
    press(first, "zzz", "\"zzz\" isn't in the list")
    press(first, "{escape}{escape}", "Chain a Number Together")
    press(first, "\rzzz", "\"zzz\" isn't in the list")
    stop(first, :q)

    second = start()
    press(second, "\r", "Word:")
    expect listed(screen(second)) == ["zzz"]
  })
}

test "lines that differ only in their apostrophe are imported as one word" with scenarios {
  on_machine(() => {
    write_file("mine.txt", "o’clock K L K\no'clock K L K\n")
    expect run_command("import mine.txt") == CommandResult { stdout: "Imported 1 word.\n" }
  })
}

test "a list with a mistake is refused, and the earlier one stays" with scenarios {
  on_machine(() => {
    write_file("good.txt", "quay K")
    write_file("bad.txt", "key K\ncat C T")
    expect run_command("import good.txt").exit_code == 0
    expect run_command("import bad.txt") == CommandResult {
      exit_code: 1,
      stderr: "chain: can't import bad.txt: line 2 has an unknown sound, C\n",
    }

    expect run_command("import missing.txt").exit_code == 1
    press(start(), "7\r", "quay covers 7")
  })
}

test "a list with a comma between a word and its sounds is refused whole" with scenarios {
  on_machine(() => {
    command = each("add", "import")
    write_file("list.txt", "frodo F R D\n{each("cat,K AE1 T", "cat, K T", "cat,K,AE1,T")}")
    problem = "line 2 has a comma in its word, but a space separates a word from its sounds"
    expect run_command("{command} list.txt")
      == CommandResult { exit_code: 1, stderr: "chain: can't {command} list.txt: {problem}\n" }
    expect read_file_bytes(notebook_file) is none and read_file("home/chain/words.txt") is none
  })
}

test "a word, a chain and an imported list that already have a comma still load" with scenarios {
  on_machine(() => {
    cat = Word { spelling: "cat,k", sounds: [:t] }
    entries: List<Entry> = [Entry { name: "", chain: chain_of("17", [cat]) }]
    write_file(notebook_file, bytes.encode(Notebook { entries, my_words: Frozen.of([cat]) }))
    write_file("home/chain/words.txt", "dog,D AO1 G")
    program = start()
    press(program, "\r", "dog,d covers 7")
    press(program, "dog,d {recall}cat,k dog,d ", "You recalled 2 of 2.")
    quit(program)
    expect add("cat,k T").exit_code == 1 and add("frodo F R D").exit_code == 0
    expect_mine("cat,k T\nfrodo F R D\n")
  })
}

test "a damaged copy of the list is reported, and not swapped for the built-in one" with scenarios {
  on_machine(() => {
    write_file("home/chain/words.txt", "quay")
    result = run_command("", has_terminal: true)
    expect result.exit_code == 1 and result.stderr.contains("the imported list is damaged: line 1")
  })
}

test "an import happens completely or not at all" with scenarios {
  on_machine(() => {
    write_file("old.txt", "quay K")
    write_file("new.txt", "key K\ncow K")
    expect run_command("import old.txt").exit_code == 0
    check_all_or_nothing("import new.txt")
  })
}

test "two changes of list at once act as if one came first" with scenarios {
  on_machine(() => {
    write_file("a.txt", "quay K")
    write_file("b.txt", "key K")
    check_concurrent("import a.txt", each("import b.txt", "built-in"))
  })
}
