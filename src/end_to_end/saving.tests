// The trainer's work reaches the disk, whatever goes wrong and however the program is ended.
import server/scenarios { power_loss, set_disk_fault, write_file }
import /src/driver { escape, home, remove, right, undo, unwrapped }
import ./harness {
  Stop, add, expect_mine, expect_warning_to_go, notebook_file, older_notebook, on_machine, press,
  quit, saved_contents, screen, start, stop,
}

test "the last change is saved, however the program is ended" with scenarios {
  on_machine(() => {
    first = start()
    press(first, "007\rsauce ", "1 digit to cover")
    stop(first, each(Stop.all))
    press(start(), "\r", "sauce")
  })
}

test "a change survives a power loss a moment later" with scenarios {
  on_machine(() => {
    press(start(), "007\rsauce key ", "Complete.")
    scenarios.wait(500ms)
    power_loss()
    press(start(), "\r", "Complete.")
  })
}

test "a change to an older notebook's number survives a power loss" with scenarios {
  on_machine(() => {
    write_file(notebook_file, older_notebook())
    (keys, listing) = each(
      ("\tpi", "pi 8 digits: 0 of 3 links recalled"),
      ("{home}00", "0031415926 10 2 digits to cover"),
    )
    press(start(), "c{keys}\r", "notch")
    scenarios.wait(500ms)
    power_loss()

    second = start()
    press(second, "", "c change")
    expect unwrapped(screen(second)).contains(listing)
    press(second, "\r{home}{right}", "Recalled 1 of 1 time.")
  })
}

test "a change that I haven't agreed to isn't saved, however the program is ended" with scenarios {
  on_machine(() => {
    write_file(notebook_file, older_notebook())
    program = start()
    press(program, "c5{home}00\tpi\r\r", "3 words would be lost")
    scenarios.wait(500ms)
    stop(program, each(Stop.all))
    expect saved_contents() == older_notebook()
  })
}

test "a full disk is shown, and the work is saved once there's room" with scenarios {
  on_machine(() => {
    first = start()
    press(first, "", "New number")
    set_disk_fault(:full)
    press(first, "007\rsauce ", "Not saved")
    set_disk_fault(:ok)
    expect_warning_to_go(first)
    power_loss()
    press(start(), "\r", "sauce")
  })
}

test "a change to my words alone is saved, once the disk has room" with scenarios {
  on_machine(() => {
    expect add("nudge N JH").exit_code == 0
    program = start()
    press(program, "{escape}m", "nudge")
    set_disk_fault(:full)
    (keys, lines) = each(("nfrodo\tf r d\r", "nudge N JH\nfrodo F R D\n"), ("xy", ""))
    press(program, keys, "Not saved")
    set_disk_fault(:ok)
    expect_warning_to_go(program)
    power_loss()
    expect_mine(lines)
  })
}

test "quitting with work that can't be saved is a failure, and keeps the earlier work"
    with scenarios {
  on_machine(() => {
    first = start()
    press(first, "007\rsauce ", "1 digit to cover")
    scenarios.wait(500ms)
    set_disk_fault(:full)
    first.type_text("key ")
    quit(first, exit_code: 1)
    expect first.stderr().contains("weren't saved")
    set_disk_fault(:ok)
    press(start(), "", "1 digit to cover")
  })
}

test "an undo is saved after a save that failed too late to keep the old file" with scenarios {
  on_machine(() => {
    first = start()
    press(first, "007\rsauce key ", "Complete.")
    scenarios.wait(500ms)

    // The new file is synced and renamed, and then its folder can't be synced.
    set_disk_fault(:error_after(1))
    press(first, "{remove}", "Not saved")
    press(first, "{undo}", "Complete.")
    set_disk_fault(:ok)
    quit(first)
    press(start(), "\r", "Complete.")
  })
}
