// A start with no terminal checks its book, but makes and changes nothing.
import server/scenarios {
  HostProcess, main_host, read_file_bytes, run_command, start_command, write_file,
}
import ./machine { cut_off_save, press, start }
import ./main

test "a start with no terminal leaves no book, so the same command then works in one"
    with scenarios {
  scenarios.run(main.main, autostart: false, () => {
    expect run_command("--book B --seed 3").exit_code == 1 and read_file_bytes("B") is none
    expect press(start("--book B --seed 3"), "").contains("gap +270")
  })
}

// The keys, the screen or both aren't a terminal's.
fn start_without_terminal(arguments: Str) -> HostProcess {
  match each(0..3) {
    0 => start_command(arguments, piped_input: "1\r".bytes, has_terminal: true)
    1 => start_command(arguments, has_piped_output: true, has_terminal: true)
    else => start_command(arguments)
  }
}

test "with no terminal, no file is made or changed, whatever the options" with scenarios {
  scenarios.run(main.main, autostart: false, settings: ["HOME=/here"], () => {
    cut_off_save("1\r", after: :spare_synced)
    _ = start("--book busy")
    write_file("torn", "hello")
    (arguments, code, message) = each(
      ("", 1, "can't use the terminal"),
      ("--seed 3", 1, "can't use the terminal"),
      ("--book new", 1, "can't use the terminal"),
      ("--book new --case 2", 1, "can't use the terminal"),
      ("--book B", 1, "can't use the terminal"),
      ("--book B --seed 3", 2, "exists already"),
      ("--book busy", 1, "is in use"),
      ("--book torn", 1, "is damaged"),
    )

    files = main_host().edit_disk(disk => copy disk.files)
    game = start_without_terminal(arguments)
    expect game.wait_for_exit(1s) == code
    expect "{game.stderr()}{game.terminal_output()}".contains(message)
    expect main_host().edit_disk(disk => copy disk.files) == files
  })
}
