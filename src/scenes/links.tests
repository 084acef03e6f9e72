// Links in a folder. test/links.py tries real ones.
import file_details
import server/scenarios { read_file, run_command, write_file }
import ../main { indexed, trouble, with_tool }

test "a bad link doesn't hide the other files' mistakes" with scenarios {
  with_tool(() => {
    write_file("charts/hat.chart", "flat: Hat\n##\n###\n")
    file_details.make_symlink("circle.chart", "charts/circle.chart")
    expect run_command("index charts -o db") == trouble("""
      motif: charts/circle.chart: the path or the operation is invalid
      motif: charts/hat.chart:3: this row has 3 stitches, but the one above has 2
      motif: no index was written

      """)
  })
}

test "a link to a folder is passed over, whatever its name" with scenarios {
  with_tool(() => {
    file_details.make_symlink("old", "charts/{each("older", "older.chart")}")
    expect run_command("index charts -o db") == indexed
  })
}

test "a link that leads out of the folder is an error, even if it comes back in" with scenarios {
  with_tool(() => {
    targets: List<Path> = ["../vee", "..", "../charts/mittens.chart"]
    file_details.make_symlink(targets[each(0..3)], "charts/out.chart")
    expect run_command("index charts -o db") == trouble("""
      motif: charts/out.chart: this link leads out of the folder
      motif: no index was written

      """)
    expect read_file("db") is none
  })
}

test "a link into a locked folder doesn't lead out" with scenarios {
  with_tool(() => {
    write_file("charts/.locked/hat.chart", "#")
    file_details.make_symlink(".locked/hat.chart", "charts/hat.chart")
    file_details.chmod("charts/.locked", 0)
    expect run_command("index charts -o db")
      == trouble("motif: charts/hat.chart: access is denied\nmotif: no index was written\n")
  })
}
