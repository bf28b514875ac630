// `chain add` and `chain mine`, and my words in the trainer.
import bytes
import server/scenarios {
  CommandResult, check_all_or_nothing, read_file, run_command, set_disk_fault, start_command,
  write_file,
}
import /src/driver { listed, new_word, right, unwrapped }
import /src/notebook { Entry, Notebook }
import /src/samples { chain_of }
import ./harness {
  add, backup, expect_mine, kept_contents, kept_file, notebook_file, older_notebook, on_machine,
  press, quit, screen, start, start_with_meter,
}

test "only new words are added, and they're printed in order as lines that read back"
    with scenarios {
  on_machine(() => {
    lines = "nudge N JH\nhinge N JH\nNUDGE N AH1 JH\n"
    expect add(lines) == CommandResult { stdout: "Added 2 words.\n" }
    expect add(lines) == CommandResult { stdout: "Added 0 words.\n" }
    expect_mine("nudge N JH\nhinge N JH\n")

    expect add("eye AY1\nother AH1 DH ER0\nother TH R").stdout == "Added 1 word.\n"
    expect add("nudge N CH").stdout == "Added 1 word.\n"
    printed = "nudge N JH\nhinge N JH\nother DH R\nnudge N CH\n"
    expect_mine(printed)
    scenarios.remove_file(notebook_file)
    expect add(printed).stdout == "Added 4 words.\n"
    expect_mine(printed)
  })
}

test "a word ends at its first space, and nowhere else" with scenarios {
  on_machine(() => {
    expect add("vitamin d V T M N D\ncat;K AE1 T") == CommandResult { stdout: "Added 2 words.\n" }
    expect_mine("vitamin D V T M N D\ncat;k T\n")
    expect add("ice cream S K R M") == CommandResult {
      exit_code: 1,
      stderr: "chain: can't add words.txt: line 1 has an unknown sound, cream\n",
    }
  })
}

test "a bad line or a running trainer refuses all of a file's words" with scenarios {
  on_machine(() => {
    expect add("frodo F R D\nyoda Q") == CommandResult {
      exit_code: 1,
      stderr: "chain: can't add words.txt: line 2 has an unknown sound, Q\n",
    }

    expect add("eye AY1").exit_code == 1 and run_command("add missing.txt").exit_code == 1
    program = start_with_meter("31415926")
    result = add("frodo F R D")
    expect result.exit_code == 1 and result.stderr.contains("already running")
    quit(program)
    expect_mine("")
  })
}

test "a damaged notebook is neither added to nor printed" with scenarios {
  on_machine(() => {
    write_file(notebook_file, "shopping list")
    for result in [add("frodo F R D"), run_command("mine")] {
      expect result.exit_code == 1 and result.stderr.contains("is damaged") and result.stdout == ""
    }

    expect read_file(notebook_file) == "shopping list"
  })
}

test "words are added completely or not at all" with scenarios {
  on_machine(() => {
    expect add("frodo F R D").exit_code == 0
    write_file("more.txt", "nudge N JH\nhinge N JH")
    check_all_or_nothing("add more.txt")
  })
}

test "an add is retried for a while, and keeps a notebook that changed meanwhile" with scenarios {
  on_machine(() => {
    expect add("nudge N JH").exit_code == 0
    write_file("words.txt", "frodo F R D")
    set_disk_fault(:full)
    adding = start_command("add words.txt")
    scenarios.wait(1s)
    set_disk_fault(:ok)
    write_file(notebook_file, backup())
    if each(true, false) {
      expect adding.wait_for_exit(5s) == 0 and adding.stdout() == "Added 1 word.\n"
      expect_mine("nudge N JH\nfrodo F R D\n")
    } else {
      set_disk_fault(:error_after(2))
      expect adding.wait_for_exit(5s) == 1 and adding.stdout() == ""
      expect adding.stderr().contains("weren't saved")
    }

    expect kept_contents() == [backup()] and adding.stderr().count(kept_file(1)) == 1
  })
}

test "an add gives up on a save after about three seconds" with scenarios {
  on_machine(() => {
    expect add("nudge N JH").exit_code == 0
    write_file("words.txt", "frodo F R D")
    set_disk_fault(:full)
    adding = start_command("add words.txt")
    scenarios.wait(2s)
    expect adding.exit_code() is none
    expect adding.wait_for_exit(2s) == 1 and adding.stderr().contains("weren't saved")
    set_disk_fault(:ok)
    expect_mine("nudge N JH\n")
  })
}

test "of several adds at once, each is either saved or refused" with scenarios {
  on_machine(() => {
    names = ["a", "b", "c"]
    for name in names { write_file("{name}.txt", "{name} K") }
    set_disk_fault(:slow(10ms))
    runs = names.map(name => start_command("add {name}.txt"))
    scenarios.wait(2s)
    mine = run_command("mine").stdout
    expect not mine.is_empty() and kept_contents().is_empty()
    for at, adding in runs {
      if mine.contains("{names[at]} K") {
        expect adding.exit_code() == 0
      } else {
        expect adding.exit_code() == 1 and adding.stderr().contains("already running")
      }
    }
  })
}

test "added words and the trainer's chains leave each other alone" with scenarios {
  on_machine(() => {
    quit(start_with_meter("31415926"))
    expect add("frodo F R D").exit_code == 0
    program = start()
    press(program, "\rtulip ", "2 digits to cover")
    expect_mine("frodo F R D\n")
    quit(program)
    expect_mine("frodo F R D\n")
  })
}

fn first_choices() -> List<Text> {
  program = start()
  press(program, "\r", "Word:")
  choices = listed(screen(program))
  quit(program)
  choices.first_items(4)
}

test "my words are suggested first, whichever list is in use" with scenarios {
  on_machine(() => {
    entries: List<Entry> = [Entry { name: "", chain: chain_of("26", []) }]
    write_file(notebook_file, bytes.encode(Notebook { entries }))
    expect add("nudge N JH\nhinge N JH\nNUDGE N AH1 JH").exit_code == 0
    expect first_choices() == ["nudge mine", "hinge mine", "notch", "nacho"]

    write_file("cat.txt", "cat K T")
    expect run_command("import cat.txt").exit_code == 0
    expect first_choices() == ["nudge mine", "hinge mine"]
    expect run_command("built-in").exit_code == 0
    expect first_choices() == ["nudge mine", "hinge mine", "notch", "nacho"]
  })
}

test "an older notebook keeps its histories when it gains a word of mine" with scenarios {
  on_machine(() => {
    write_file(notebook_file, older_notebook())
    first = start()
    press(first, "\r{right}{right}", "Recalled 1 of 1 time.")
    first.resize(40, 12)
    press(first, "nudge{new_word}n j", "It fits")
    expect unwrapped(screen(first)).contains("Spelling: nudge Sounds: n j Digits: 26 It fits")
    press(first, "\r", "Complete.")
    quit(first)

    second = start()
    press(second, "\r", "━ meter ━")
    expect screen(second).contains("Recalled 1 of 1 time.")
    press(second, right, "━ tulip ━")
    expect screen(second).contains("Recalled 1 of 1 time.")
    press(second, right, "┏ nudge ┓")
    expect screen(second).contains("Not practiced yet.")
    expect_mine("nudge N JH\n")
  })
}
