// What `index --out` may replace, and what's left if it fails.
import server/scenarios {
  CommandResult, check_all_or_nothing, check_concurrent, read_file, read_file_bytes, run_command,
  write_file,
}
import ../main { indexed, mittens, trouble, with_index, with_tool, with_yarn }
import ./first_version { old_file }

test "only an index is replaced" with scenarios {
  with_tool(() => {
    expect run_command("index -o charts/mittens.chart charts")
      == trouble("motif: charts/mittens.chart: this isn't a motif index, so it won't be replaced\n")
    expect read_file("charts/mittens.chart") == mittens
    expect run_command("index vee -o charts")
      == trouble("motif: charts: this isn't a motif index, so it won't be replaced\n")
  })
}

const not_replaced = trouble("motif: db: this isn't a motif index, so it won't be replaced\n")

test "notes that start as an index does aren't replaced" with scenarios {
  with_tool(() => {
    notes = "knitting motif index\n\nstar: see the mittens\n"
    write_file("db", notes)
    expect run_command("index charts -o db") == not_replaced
    expect read_file("db") == notes
  })
}

test "no text is replaced, however much of an index's start it has" (alike: u8, rest: Text)
    with scenarios {
  with_index(() => {
    whole = read_file_bytes("db") else panic("there is no index")
    start = whole[..whole.find_where(byte => byte < '\t') else whole.size]
    text = concat([start.first_items(1 + Int(alike)), rest.bytes.filter(byte => byte >= '\t')])
    write_file("db", text)
    expect run_command("index charts -o db") == not_replaced
    expect read_file_bytes("db") == text
  })
}

// `find` tells its user to make a damaged index again.
test "an index that's cut short or damaged past its first line can be replaced" (
  is_old: Bool,
  kept: u16,
  at: u16,
  flipped: u8,
) with scenarios {
  with_index(() => {
    var file = if is_old { copy old_file } else { read_file_bytes("db") else panic("no index") }
    first_line = "knitting motif index\n".size
    file.truncate(first_line + 64 + Int(kept))
    file[first_line + Int(at) % (file.size - first_line)] ^= flipped
    write_file("db", file)
    expect run_command("index charts -o db") == indexed
  })
}

test "whatever fails, the index is the old one or the new one" with scenarios {
  with_tool(() => {
    expect run_command("index vee -o db").exit_code == 0
    check_all_or_nothing("index charts -o db")
  })
}

// These charts overflow the writer's buffer, so a write can fail while they're still being added.
test "a write that fails early isn't forgotten" with scenarios {
  set_time_limit(120s)
  with_tool(() => {
    expect run_command("index vee -o db").exit_code == 0
    write_file("long.chart", "flat: {"Long ".repeat(20_000)}\nab\n".repeat(3))
    check_all_or_nothing("index long.chart -o db")
  })
}

test "a run that's refused leaves the charts and the old index as they were" with scenarios {
  with_yarn(() => {
    expect run_command("index yarn --out yarn/band.chart")
      == trouble("motif: yarn/band.chart: this isn't a motif index, so it won't be replaced\n")
    expect read_file("yarn/band.chart") == "oxo\nxxx\nooo\n"

    write_file("bad.chart", "flat: Cuff\n#.\n\n.#\n")
    expect run_command("index yarn/band.chart bad.chart --out db") == trouble("""
      motif: bad.chart:4: a chart after a blank line needs a heading, such as flat: NAME
      motif: no index was written

      """)
    expect run_command("find db -", input: "#.#.#\n")
      == CommandResult { exit_code: 1, stdout: "0 finds in 0 of 3 charts.\n" }
  })
}

table Concurrent | arguments: Str {
  index_all      | "index charts vee -o db"
  index_one      | "index vee -o db"
  find           | "find db vee"
}

test "two commands at once act as if one ran after the other" (
  first: Concurrent,
  second: Concurrent,
) with scenarios {
  with_index(() => check_concurrent(first.arguments, second.arguments, reads: ["find db vee"]))
}
