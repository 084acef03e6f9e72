// Searches of an index that's damaged.
import crc
import server/scenarios { read_file_bytes, run_command, write_file }
import ../main { trouble, with_index, with_tool }
import ./first_version { old_file }

// Unlike the vee, this is large enough to be looked up.
const peak = ".......\n...#...\n..#.#..\n.#...#.\n......."

const damaged = trouble("motif: db: the index is damaged, so make it again\n")

test "a damaged index gives the right answer or none" (at: u16, flipped: u8) with scenarios {
  with_index(() => {
    write_file("peak", peak)
    command = each("find db peak", "find db peak --off 2", "find db peak --brief")
    right = run_command(command)
    expect right.exit_code == 0

    var file = read_file_bytes("db") else panic("there is no index")
    file[Int(at) % file.size] ^= flipped
    write_file("db", file)
    expect [right, damaged, trouble("motif: db: this isn't a motif index\n")].has(
      run_command(command)
    )
  })
}

// Most of so small an index is its directory, so the test above seldom hits these.
test "damage to any byte of the charts or their table is noticed" with scenarios {
  set_time_limit(120s)
  with_index(() => {
    whole = read_file_bytes("db") else panic("there is no index")
    last_chart = whole.find_bytes("dot.CHART") else panic("the index has no such title")
    for at in "knitting motif index\n".size..last_chart + 36 {
      var file = copy whole
      file[at] ^= 16
      write_file("db", file)
      expect run_command("find db vee") == damaged
      expect run_command("find db vee --off 1") == damaged
    }
  })
}

// A checksum only catches accidents. This changes the root as a faulty writer might.
fn check_wrong_roots(whole: [u8], motifs: [Str]) {
  write_file("peak", peak)
  end = whole.size - 12
  start = end - Int(whole.load_le64(end))
  for at in start..end {
    var file = copy whole
    file[at] ^= u8(1) << (at % 3)
    file.store_le32(end + 8, crc.crc32c(0, file[start..end]))
    write_file("db", file)
    for motif in motifs {
      result = run_command("find db {motif}")
      expect result.stderr == if result.exit_code == 2 { damaged.stderr } else { "" }
      expect result.exit_code <= 2
    }
  }
}

test "a wrong root with the right checksum doesn't crash the search" with scenarios {
  set_time_limit(120s)
  with_index(() => {
    check_wrong_roots(read_file_bytes("db") else panic("there is no index"), [
      "vee", "peak", "vee --off 1", "vee --brief",
    ])
  })
}

test "a wrong root from the first version doesn't crash the search" with scenarios {
  set_time_limit(120s)
  with_tool(() => check_wrong_roots(old_file, ["vee"]))
}
