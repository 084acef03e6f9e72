// Files that can't be indexed, and how they're reported.
import file_details
import server/scenarios { read_file, run_command, write_file }
import ../main { trouble, with_tool }

test "every bad file is reported, and no index is written" with scenarios {
  with_tool(() => {
    write_file("charts/hat.chart", "flat: Hat\n##\n###\n")
    expect run_command("index charts socks -o db") == trouble("""
      motif: charts/hat.chart:3: this row has 3 stitches, but the one above has 2
      motif: socks: no such file or folder
      motif: no index was written

      """)
    expect read_file("db") is none
  })
}

table Flaw      | message: Str {
  mistake       | ":1: this chart has no rows"
  empty_file    | ": this file has no charts"
  locked_file   | ": access is denied"
  locked_folder | ": access is denied"
  broken_link   | ": no such file or folder"
  looping_link  | ": the path or the operation is invalid"
}

data BadFile { flaw: Flaw, is_named: Bool }
type BadFiles = List<BadFile> where 1 <= it.size <= 6

test "each bad file is reported once, whatever is wrong with it and the others" (files: BadFiles)
    with scenarios {
  with_tool(() => {
    file_details.make_symlink("loop", "loop")
    file_details.make_symlink("loop", "charts/old/loop")
    var command = "index -o db charts", messages = List<Text>()
    for number, BadFile { flaw, is_named } in files {
      name = "{number}.chart"
      path: Path = if is_named { "./{name}" } else { "charts/old/{name}" }
      shown = if is_named { name } else { "charts/old/{name}" }
      match flaw {
        :mistake => write_file(shown, "flat:")
        :empty_file => write_file(shown, "")
        :locked_file => write_file(shown, "#")
        :locked_folder => write_file("{shown}/hat.chart", "#")
        :broken_link => file_details.make_symlink("nothing", path)
        :looping_link => file_details.make_symlink("loop", path)
      }

      if flaw is :locked_file | :locked_folder { file_details.chmod(path, 0) }
      if is_named { command.add(" {name}") }
      messages.push("motif: {shown}{flaw.message}")
    }

    result = run_command(command)
    expect result.stderr.lines().map(line => copy line).sorted()
      == messages.sorted() + ["motif: no index was written"]
    expect result.exit_code == 2 and read_file("db") is none
  })
}

test "bad files are reported even if the index can't be saved" with scenarios {
  with_tool(() => {
    expect run_command("index charts socks -o no/db")
      == trouble("motif: socks: no such file or folder\nmotif: no index was written\n")
    expect run_command("index charts -o no/db") == trouble("motif: no/db: no such file or folder\n")
  })
}

test "an index needs a chart" with scenarios {
  with_tool(() => {
    write_file("empty", "")
    expect run_command("index empty -o db")
      == trouble("motif: empty: this file has no charts\nmotif: no index was written\n")
    write_file("yarn/notes.txt", "buy more")
    expect run_command("index yarn -o db")
      == trouble("motif: there are no charts, so no index was written\n")
    expect run_command("index -o db").exit_code == 2
  })
}

const has_return =
  "this line has a carriage return inside it, so save the file with LF or CR LF line endings"

test "a file with old Mac line endings isn't left out" with scenarios {
  with_tool(() => {
    write_file("mac/a.chart", "#.\n")
    write_file("mac/b.chart", "note: From Aino\rround: Cuff\r#.\r.#\r")
    expect run_command("index mac --out db")
      == trouble("motif: mac/b.chart:1: {has_return}\nmotif: no index was written\n")
    expect read_file("db") is none
  })
}

test "an empty file isn't left out" with scenarios {
  with_tool(() => {
    write_file("copied/a.chart", "#.\n")
    write_file("copied/empty.chart", each("", "\u{feff}", "note: To do\n \r\n"))
    expect run_command("index copied --out db") == trouble(
      "motif: copied/empty.chart: this file has no charts\nmotif: no index was written\n"
    )
    expect read_file("db") is none
  })
}
