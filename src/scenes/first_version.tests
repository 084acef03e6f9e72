// An index that the first version of the program made.
import server/scenarios { run_command, write_file }
import ../main { with_tool }

// The first version of the program made this index from these charts.
const old_charts: [u8] = embed "../samples/version-1.chart"
pub const old_file: [u8] = embed "../samples/version-1.index"

test "an index from the first version gives the same answers, and can be replaced" with scenarios {
  with_tool(() => {
    write_file("version-1.chart", old_charts)
    write_file("db", old_file)
    motifs = ["ab\ncc\nba", "..#.#..\n..###..\n###.###\n.#...#.\n###.###"]
    command = "find db - --margin 70" + each("", " --any c --off 1", " --brief")
    before = motifs.map(motif => run_command(command, input: motif))
    expect before.all(result => result.exit_code == 0)

    expect run_command("index version-1.chart -o db").exit_code == 0
    expect motifs.map(motif => run_command(command, input: motif)) == before
  })
}
