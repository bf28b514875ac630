// Something else changes the notebook while the trainer is running.
import bytes
import io
import server/scenarios {
  main_host, power_loss, read_file, read_file_bytes, run_command, set_disk_fault, write_file,
}
import /src/driver { escape, recall }
import /src/notebook { Notebook }
import ./harness {
  Stop, backup, expect_warning_to_go, kept_contents, kept_file, notebook_file, on_machine, press,
  quit, saved_contents, screen, start, start_with_meter, stop,
}

fn expect_only_the_backup() {
  program = start()
  press(program, "", "0014")
  expect not screen(program).contains("31415926")
}

test "a notebook that's restored while the trainer runs is kept, and can be gone back to"
    with scenarios {
  on_machine(() => {
    first = start_with_meter("31415926")
    write_file(notebook_file, backup())
    press(first, "tulip ", "notebook.kept-1")
    expect screen(first).contains("had changed") and read_file_bytes(kept_file(1)) == backup()
    quit(first)
    expect first.stderr().contains(kept_file(1))

    second = start()
    press(second, "\r", "2 digits to cover")
    expect ["31415926", "meter", "tulip"].all(text => screen(second).contains(text))
    quit(second)

    write_file(notebook_file, read_file_bytes(kept_file(1)) else panic("it was kept"))
    expect_only_the_backup()
  })
}

test "with nothing to save, a restored notebook is left alone" with scenarios {
  on_machine(() => {
    first = start_with_meter("31415926")
    write_file(notebook_file, backup())
    scenarios.wait(500ms)
    quit(first)
    expect read_file_bytes(kept_file(1)) is none
    expect_only_the_backup()
  })
}

test "what isn't a notebook is kept too, once, under the lowest free number" with scenarios {
  on_machine(() => {
    first = start_with_meter("31415926")
    write_file(kept_file(1), "one")
    write_file(kept_file(4), "four")
    write_file(notebook_file, "hello")
    press(first, "tulip ", "notebook.kept-2")
    press(first, "notch ", "Complete.")
    quit(first)
    expect [1, 2, 3, 4].map(number => read_file(kept_file(number)) else "none")
      == ["one", "hello", "none", "four"]
  })
}

test "a notebook that's deleted, or replaced by its own copy, is simply saved again"
    with scenarios {
  on_machine(() => {
    first = start_with_meter("31415926")
    contents = saved_contents()
    scenarios.remove_file(notebook_file)
    if each(true, false) { write_file(notebook_file, contents) }
    press(first, "tulip ", "2 digits to cover")
    scenarios.wait(500ms)
    expect not screen(first).contains("had changed") and not screen(first).contains("Not saved")
    quit(first)
    expect read_file_bytes(kept_file(1)) is none and first.stderr() == ""
    press(start(), "", "2 digits to cover")
  })
}

test "a folder in the notebook's place stays, and the work is saved once it's gone" with scenarios {
  on_machine(() => {
    first = start_with_meter("31415926")
    scenarios.remove_file(notebook_file)
    main_host().run_function(() => io.make_folders(notebook_file))
    press(first, "tulip ", "Not saved")
    expect main_host().run_function(() => io.remove_folder_if_empty(notebook_file))
    expect_warning_to_go(first)
    power_loss()
    expect read_file_bytes(kept_file(1)) is none
    press(start(), "", "2 digits to cover")
  })
}

test "a kept file is named until its screen is left" with scenarios {
  on_machine(() => {
    first = start_with_meter("31415926")
    write_file(notebook_file, backup())
    press(first, "tulip ", "notebook.kept-1")
    press(first, "{recall}", "Cover every digit")
    press(first, "notch ", "Complete.")
    scenarios.wait(5s)
    expect screen(first).contains("notebook.kept-1")

    (keys, next) = each(("{recall}", "Recall the words"), ("{escape}", "Chain a Number Together"))
    press(first, keys, next)
    expect not screen(first).contains("had changed")
  })
}

test "a file that's kept by the last save is printed, however the program is ended" with scenarios {
  on_machine(() => {
    first = start_with_meter("31415926")
    write_file(notebook_file, backup())
    first.type_text("tulip ")
    scenarios.wait(10ms)
    stop(first, each(Stop.all))
    expect first.stderr().contains(kept_file(1)) and read_file_bytes(kept_file(1)) == backup()
  })
}

test "a kept file is printed even if the last save fails" with scenarios {
  on_machine(() => {
    first = start_with_meter("31415926")
    write_file(notebook_file, backup())

    // The copy is made, and then either its name or the new notebook can't be synced.
    set_disk_fault(:error_after(each(1, 2)))
    first.type_text("tulip ")
    quit(first, exit_code: 1)
    expect first.stderr().contains("weren't saved")
    expect first.stderr().contains(kept_file(1)) and read_file_bytes(kept_file(1)) == backup()
  })
}

test "a signal in the middle of a save neither loses nor repeats the kept file" with scenarios {
  on_machine(() => {
    first = start_with_meter("31415926")
    write_file(notebook_file, backup())
    set_disk_fault(:slow(100ms))
    first.type_text("tulip ")
    scenarios.wait(150ms + 100ms * each(0..5))
    first.signal(:term)
    expect first.wait_for_exit(5s) == 143
    expect kept_contents() == [backup()] and first.stderr().count("notebook.kept-") == 1
    set_disk_fault(:ok)
    press(start(), "", "2 digits to cover")
  })
}

// What something else does to the file. `restores` puts back a version that the trainer wrote.
type Meddling = nothing | deletes | restores(u8) | cuts_short | writes(List<u8>)

// How the disk behaves for a while afterwards.
type Trouble = no_trouble | full | fails_after_syncs(u8)

type Turns = List<(Meddling, Trouble)> where it.size <= 6

fn meddle(meddling: Meddling, versions: [List<u8>]) {
  latest = versions[versions.size - 1]
  match meddling {
    :nothing => {}
    :deletes => scenarios.remove_file(notebook_file)
    :restores(at) => write_file(notebook_file, versions[Int(at) % versions.size])
    :cuts_short => write_file(notebook_file, latest[..latest.size - 1])
    :writes(contents) => write_file(notebook_file, contents)
  }
}

fn disk_fault(trouble: Trouble) -> scenarios.DiskFault {
  match trouble {
    :no_trouble => :ok
    :full => :full
    :fails_after_syncs(count) => :error_after(Int(count % 4))
  }
}

test "what others put in the file is kept exactly once, and the trainer's own work never is" (
  turns: Turns,
) with scenarios {
  set_time_limit(120s)
  on_machine(() => {
    write_file("mine.txt", "key K")
    expect run_command("import mine.txt").exit_code == 0
    write_file(notebook_file, backup())
    program = start()
    press(program, "n7777777\r", "7 digits to cover")
    scenarios.wait(500ms)
    var versions: List<List<u8>> = [backup(), saved_contents()]
    var expected = List<List<u8>>()
    for at, (meddling, trouble) in turns {
      meddle(meddling, versions)
      found = read_file_bytes(notebook_file)
      is_foreign = found is not none and found != versions.last()
      if is_foreign and found is some(contents) { expected.push(contents) }

      set_disk_fault(disk_fault(trouble), optional: true)
      program.type_text("\r")
      scenarios.wait(700ms)
      expect not is_foreign
        or read_file_bytes(notebook_file) == found
        or kept_contents() == expected
      set_disk_fault(:ok)
      scenarios.wait(300ms)

      expect kept_contents() == expected
      for number in 1..=expected.size { expect screen(program).contains("notebook.kept-{number}") }
      saved = saved_contents()
      expect bytes.try_decode<Notebook>(saved) is some(notebook)
        and notebook.entries[1].chain.link(at) is not none
      versions.push(saved)
    }

    quit(program)
    expect program.stderr().lines().size == expected.size
    for number in 1..=expected.size { expect program.stderr().contains(kept_file(number)) }
  })
}
