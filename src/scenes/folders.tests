// Which files `index` takes from the files and folders that are named, and in what order.
import server/scenarios { CommandResult, run_command, write_file }
import ../main { indexed, with_tool, with_yarn }

test "a folder's charts are indexed, but not its other or hidden files" with scenarios {
  with_tool(() => {
    write_file("charts/notes.txt", "buy more yarn")
    write_file("charts/._mittens.chart", [0, 5, 22])
    write_file("charts/.trash/hat.chart", "##")
    expect run_command("index charts --out db") == indexed
    expect run_command("index vee -o db").stdout
      == "Indexed 1 chart with 15 stitches from 1 file.\n"
  })
}

test "a file that's named twice is indexed once" with scenarios {
  with_tool(() => {
    expect run_command("index charts ./charts/mittens.chart charts/ -o db") == indexed
  })
}

test "files are in the order of their whole paths, through many batches" with scenarios {
  with_tool(() => {
    names =
      ["B", "a-b/z", "a", "a.x/z", "a/b/c/z", "a/z", "a0"] + List.filled_by(200, i => "n/{100 + i}")
    for name in reverse names { write_file("tree/{name}.chart", "#") }
    expect run_command("index tree -o db").exit_code == 0
    expect run_command("find db - -l", input: "#").stdout
      == names.map(name => "tree/{name}.chart:1: 1 find\n").join("")
        + "207 finds in 207 of 207 charts.\n"
  })
}

test "charts are listed in the order that they were first named" with scenarios {
  with_yarn(() => {
    expect run_command("find db - --list", input: "ab\n") == CommandResult {
      stdout: """
        Toe (yarn/socks/Toe.CHART:1): 4 finds
        yarn/band.chart:1: 2 finds
        Tähti (yarn/hat.chart:2): 3 finds
        9 finds in 3 of 3 charts.

        """,
    }
  })
}
