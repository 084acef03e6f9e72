"""Times a build on the load that make_load.py wrote: python3 bench/time_load.py PROGRAM FOLDER

Output goes to /dev/null. With --pipe it's read from a pipe, and with --sums it's also checksummed,
so that two builds can be compared. With --each there's a line for each run.
"""
import collections
import os
import sys
import time
import zlib

program = os.path.abspath(sys.argv[1])
os.chdir(sys.argv[2])
flags = sys.argv[3:]
buffer = memoryview(bytearray(1 << 20))
seconds, sizes, sums = collections.Counter(), collections.Counter(), collections.Counter()


def run(kind, arguments):
    is_piped = "--pipe" in flags or "--sums" in flags
    source, sink = os.pipe() if is_piped else (None, os.open(os.devnull, os.O_WRONLY))
    start = time.perf_counter()
    child = os.posix_spawn(
        program, [program, *arguments], {}, file_actions=[(os.POSIX_SPAWN_DUP2, sink, 1)]
    )
    os.close(sink)
    size = 0
    while is_piped and (count := os.readv(source, [buffer])):
        size += count
        if "--sums" in flags:
            sums[kind] = zlib.crc32(buffer[:count], sums[kind])
    assert os.waitstatus_to_exitcode(os.waitpid(child, 0)[1]) in (0, 1), arguments
    took = time.perf_counter() - start
    if is_piped:
        os.close(source)
    seconds[kind] += took
    sizes[kind] += size
    if "--each" in flags:
        print(f"{took * 1000:9.2f} ms {size:13,} bytes  {kind:14} {' '.join(arguments)}")


index = os.path.basename(program) + ".index"
run("index", ["index", "charts", "--out", index])
for line in open("searches"):
    kind, *arguments = line.split()
    run(f"{kind} {'listed' if '--list' in arguments else 'drawn'}", ["find", index, *arguments])

for kind in sorted(seconds):
    print(f"{kind:14} {seconds[kind]:8.3f} s {sizes[kind]:16,} bytes {sums[kind]:08x}")
print(f"{'all':14} {seconds.total():8.3f} s, with an index of {os.path.getsize(index):,} bytes")
