// Which files `compile` replaces, and what it leaves if it fails.
import file_details
import server/scenarios {
  CommandResult, check_all_or_nothing, check_concurrent, main_host, read_file, read_file_bytes,
  run_command, write_file,
}
import ../main
import ./tool { failure, turkish, with_tool }

fn with_two_layouts(scene: fn()) {
  files = [("a", "layout a\nkey D01 a"), ("b", "layout b\nkey D01 b")]
  scenarios.run(main.main, autostart: false, files: files.map(x => (x.0, x.1.bytes)), () => {
    expect run_command("compile a -o out") == CommandResult {}
    scene()
  })
}

test "a source is never overwritten" with scenarios {
  with_tool(() => {
    write_file("mine", "layout mine")
    expect run_command("compile mine -o ./mine") == failure(2, "--out is one of the sources")
    expect read_file("mine") == "layout mine"
  })
}

test "a layout isn't lost when the table's name is forgotten" with scenarios {
  ankara = "layout ankara extends turkish-q\nrequire ə\nkey C03 same same ə\n"
  with_tool(() => {
    write_file("ankara.layout", ankara)
    expect run_command("compile -l turkish-q -o ankara.layout {turkish}")
      == failure(2, "ankara.layout isn't a compiled table")
    expect read_file("ankara.layout") == ankara
  })
}

test "a file that only nearly begins as a table does is left alone" with scenarios {
  contents = each("K", "KLAY", "KLAY\u{0}", "KLAY\u{2}more", "klay\u{1}", "\nKLAY\u{1}", "\u{0}")
  with_two_layouts(() => {
    write_file("mine", contents)
    expect run_command("compile a -o mine") == failure(2, "mine isn't a compiled table")
    expect read_file("mine") == contents
  })
}

test "an empty file is replaced, and so is a table, however damaged" with scenarios {
  with_two_layouts(() => {
    write_file("cut.klay", each("", "KLAY\u{1}", "KLAY\u{1}cut short"))
    expect run_command("compile a -o cut.klay") == CommandResult {}
    expect read_file_bytes("cut.klay") == read_file_bytes("out")
  })
}

test "a file that can't be read is left alone, even if it's a table" with scenarios {
  with_two_layouts(() => {
    old_table = read_file_bytes("out")
    main_host().edit_disk(disk => with Fs, Disk, FileInfo, FileControl = edit disk {
      file_details.chmod("out", 0o200) catch _ { panic("the file is there") }
    })

    expect run_command("compile b -o out") == failure(2, "out: access is denied")
    expect read_file_bytes("out") == old_table
  })
}

test "whatever fails, the table is the old one or the new one" with scenarios {
  with_two_layouts(() => check_all_or_nothing("compile b -o out"))
}

test "two compiles at once act as if one ran after the other" with scenarios {
  with_two_layouts(() => check_concurrent("compile a -o out", "compile b -o out"))
}
