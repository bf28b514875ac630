// The data folder is moved, deleted or restored while it's in use.
import bytes
import file_details
import io
import server/scenarios {
  HostProcess, main_host, power_loss, read_file, read_file_bytes, run_command, set_disk_fault,
  start_command, write_file,
}
import /src/driver { escape }
import /src/notebook { Notebook }
import /src/samples { outline }
import ./harness {
  Stop, add, backup, data_folder, expect_mine, expect_warning_to_go, kept_file, mode_of,
  notebook_file, on_machine, press, quit, saved_contents, screen, start, start_with_meter, stop,
}

fn move_folder(to: Path) { main_host().run_function(() => io.rename(data_folder, to)) }

// Puts a new folder in the data folder's place, with this notebook in it.
fn restore_folder(contents: List<u8>) {
  main_host().run_function(() => io.make_private_folders(data_folder))
  write_file(notebook_file, contents)
}

fn is_folder_private() -> Bool { mode_of(data_folder) == 0o700 }

fn is_folder_a_link() -> Bool {
  details = main_host().run_function(() => file_details.metadata(data_folder, false))
  details?.kind == :link
}

// Returns the chains in a notebook's file, as in "meter, 841".
fn chains_in(file: Str) -> Text? {
  notebook = try bytes.try_decode<Notebook>(try read_file_bytes(file))
  notebook.entries.map(entry => outline(entry.chain)).join(", ")
}

fn expect_others_refused() {
  for result in [add("frodo F R D"), run_command("", has_terminal: true)] {
    expect result.exit_code == 1 and result.stderr.contains("already running")
  }
}

test "a folder that's moved away is made again, with the whole notebook and no list"
    with scenarios {
  on_machine(() => {
    write_file("list.txt", "meter M T R\nfort F R T")
    expect run_command("import list.txt").exit_code == 0
    first = start_with_meter("314")
    before = saved_contents()
    move_folder("moved")
    press(first, "{escape}n841\rfort ", "━ fort ━")
    scenarios.wait(500ms)
    expect not screen(first).contains("Not saved") and is_folder_private()
    expect_others_refused()
    quit(first)
    expect chains_in(notebook_file) == "meter, fort" and read_file("home/chain/words.txt") is none
    expect read_file_bytes("moved/notebook") == before
  })
}

test "a folder that can't be made is a failed save, until it can" with scenarios {
  on_machine(() => {
    first = start_with_meter("314")
    move_folder("moved")
    write_file("home/chain", "in the way")
    press(first, "{escape}n841\r", "Not saved")
    main_host().run_function(() => io.remove_tree("home"))
    expect_warning_to_go(first)
    power_loss()
    expect chains_in(notebook_file) == "meter, 841"
  })
}

test "a link that leads nowhere stays, and the work is saved once it leads to a folder"
    with scenarios {
  on_machine(() => {
    first = start_with_meter("31415926")
    move_folder("moved")
    main_host().run_function(() => file_details.make_symlink("elsewhere", data_folder))
    press(first, "{escape}n841\r", "Not saved")
    expect is_folder_a_link()
    main_host().run_function(() => io.make_private_folders("home/elsewhere"))
    expect_warning_to_go(first)
    quit(first)
    expect is_folder_a_link() and chains_in("home/elsewhere/notebook") == "meter 15926, 841"
  })
}

test "with nothing to save, quitting doesn't put a deleted folder back" with scenarios {
  on_machine(() => {
    first = start_with_meter("31415926")
    main_host().run_function(() => io.remove_tree(data_folder))
    quit(first)
    expect not main_host().run_function(() => io.exists(data_folder))
  })
}

test "the last save makes the folder too, however the program is ended" with scenarios {
  on_machine(() => {
    first = start_with_meter("314")
    move_folder("moved")
    first.type_text("{escape}n841\r")
    scenarios.wait(10ms)
    stop(first, each(Stop.all))
    expect chains_in(notebook_file) == "meter, 841"
  })
}

test "an add that's being retried makes the folder again" with scenarios {
  on_machine(() => {
    expect add("nudge N JH").exit_code == 0
    write_file("words.txt", "frodo F R D")
    set_disk_fault(:full)
    adding = start_command("add words.txt")
    scenarios.wait(1s)
    set_disk_fault(:ok)
    move_folder("moved")
    expect adding.wait_for_exit(5s) == 0
    expect_mine("nudge N JH\nfrodo F R D\n")
  })
}

test "a trainer that reaches a restored folder first holds up my save until it quits"
    with scenarios {
  on_machine(() => {
    first = start_with_meter("314")
    before = saved_contents()
    move_folder("moved")
    restore_folder(before)
    second = start()
    press(second, "n77\r", "2 digits to cover")
    press(first, "{escape}n841\r", "Not saved")
    quit(second)
    press(first, "", "notebook.kept-1")
    expect not screen(first).contains("Not saved")
    expect chains_in(notebook_file) == "meter, 841" and chains_in(kept_file(1)) == "meter, 77"
  })
}

test "a folder that's restored in the middle of a save ends up saved to and locked" with scenarios {
  on_machine(() => {
    first = start_with_meter("314")
    before = saved_contents()
    set_disk_fault(:slow(100ms))
    first.type_text("{escape}n841\r")
    scenarios.wait(each(250ms, 350ms))
    set_disk_fault(:ok)
    move_folder("moved")
    restore_folder(before)
    scenarios.wait(1s)
    expect chains_in(notebook_file) == "meter, 841"
    expect_others_refused()
  })
}

test "a folder can be moved back after the trainer has saved to a new one" with scenarios {
  on_machine(() => {
    first = start_with_meter("314")
    move_folder("moved")
    first.type_text("{escape}n841\r")
    scenarios.wait(500ms)
    move_folder("newer")
    main_host().run_function(() => io.rename("moved", data_folder))
    press(first, "fort ", "notebook.kept-1")
    expect chains_in(notebook_file) == "meter, fort" and chains_in(kept_file(1)) == "meter"
  })
}

// What happens to the data folder, or to one of two trainers. One that isn't running is started.
type Happening = moved | deleted | copied_back | moved_back | work(Bool) | quitting(Bool)

type Happenings = List<Happening> where it.size <= 8

// Folders are known by numbers. `folder` is the one that it last loaded from or saved to.
data Trainer { program: HostProcess, folder: Int, chains: Text, is_saved: Bool = true }

// `folder` is the one that has the data folder's name, and `aside` is the one last moved away.
data Machine { trainers: List<Trainer?>, folder: Int?, aside: Int? = none, newest: Int = 0 }

fn Machine.make_folder(edit self) -> Int {
  if @folder is some(there) { return there }
  @newest += 1
  @folder = @newest
  @newest
}

fn Machine.is_used_by(self, who: Int) -> Bool {
  @trainers[who] is some(trainer) and trainer.folder == @folder
}

fn Machine.change_folder(edit self, happening: Happening) {
  contents = read_file_bytes(notebook_file)
  if @folder.take() is some(there) {
    if happening is :moved {
      move_folder("moved-{there}")
      @aside = there
    } else {
      main_host().run_function(() => io.remove_tree(data_folder))
    }
  }

  if happening is :copied_back {
    restore_folder(contents else backup())
    _ = @make_folder()
  } else if happening is :moved_back and @aside.take() is some(aside) {
    main_host().run_function(() => io.rename("moved-{aside}", data_folder))
    @folder = aside
  }
}

fn Machine.work(edit self, who: Int, number: Int) {
  if edit @trainers[who] is some(trainer) {
    press(trainer.program, "{escape}n{number}\r", " {number} ")
    trainer.chains.add(if trainer.chains.is_empty() { "{number}" } else { ", {number}" })
    trainer.is_saved = false
  } else if not @is_used_by(1 - who) {
    chains = chains_in(notebook_file) else ""
    @trainers[who] = Trainer { program: start(), folder: @make_folder(), chains }
  }
}

// A trainer has saved all its work, unless the other one is using the folder.
fn Machine.expect_saves(edit self) {
  for who in 0..2 {
    trainer = copy @trainers[who] else continue
    is_held_up = not trainer.is_saved and @is_used_by(1 - who)
    expect screen(trainer.program).contains("Not saved") == is_held_up
    if trainer.is_saved { continue }

    expect (chains_in(notebook_file) == trainer.chains) == not is_held_up
    if not is_held_up {
      @trainers[who] = Trainer { ..trainer, folder: @make_folder(), is_saved: true }
    }
  }
}

test "whatever happens to the folder, work is saved there by one copy at a time" (
  happenings: Happenings,
) with scenarios {
  set_time_limit(120s)
  on_machine(() => {
    first = Trainer { program: start_with_meter("314"), folder: 0, chains: "meter" }
    var machine = Machine { trainers: [first, none], folder: 0 }
    for at, happening in happenings + [Happening.work(true), Happening.work(false)] {
      match happening {
        :moved | :deleted | :copied_back | :moved_back => machine.change_folder(happening)
        :work(who) => machine.work(Int(who), 1000 + at)
        :quitting(who) => if machine.trainers[Int(who)].take() is some(trainer) {
          quit(trainer.program, exit_code: if trainer.is_saved { 0 } else { 1 })
        }
      }

      scenarios.wait(500ms)
      machine.expect_saves()
      expect is_folder_private() == (machine.folder is not none)
      if machine.is_used_by(0) or machine.is_used_by(1) { expect_others_refused() }
    }
  })
}
