// What the program needs in order to start. The other tests that run it are in end_to_end/.
import server/scenarios { CommandResult, read_file, run_command, write_file }
import ./end_to_end/harness { mode_of, notebook_file, on_machine, start }

test "of two copies that start together, only one runs" with scenarios {
  on_machine(() => {
    copies = [start(), start()]
    scenarios.wait(2s)
    expect copies.count(each => each.exit_code() is none) == 1
    expect copies.any(each => each.exit_code() == 1 and each.stderr().contains("already running"))
  })
}

test "a file that can't be read is left alone" with scenarios {
  on_machine(() => {
    contents = each("", "shopping list")
    write_file(notebook_file, contents)
    result = run_command("", has_terminal: true)
    problem = "is damaged or from a newer version. Move it away to start afresh"
    expect result.exit_code == 1 and result.stderr == "chain: \"{notebook_file}\" {problem}\n"
    expect read_file(notebook_file) == contents
  })
}

test "it says so if there's no terminal" with scenarios {
  on_machine(() => {
    result = run_command("")
    expect result.exit_code == 1 and result.stderr.contains("can't use the terminal")
  })
}

test "without XDG_DATA_HOME, the work is kept privately under HOME" with scenarios {
  scenarios.run(main, autostart: false, scene: () => {
    write_file("words.txt", "frodo F R D")
    expect run_command("add words.txt")
      == CommandResult { exit_code: 1, stderr: "chain: HOME: it isn't set\n" }
    expect run_command("HOME=me add words.txt").exit_code == 0
    expect mode_of("me/.local/share/chain") == 0o700
    expect mode_of("me/.local/share/chain/notebook") == 0o600
  })
}
