// These tests run the filter on lines with color codes in them.
import ./filter { Filter }
import ./samples { catalog_of }

const hv_table: [u8] = embed "../demo/symbols/hv.sym"
const load_hv = "[cpu0 #1 r1 load hv 0xa0000000 0x8000 5eed01]\n"

// What the lines become after hv's load, with `--start-in host --return-after lr=`.
fn rewritten(lines: Str, reads_places: Bool = false) -> Text? {
  catalog = catalog_of([hv_table], reads_places)
  var filter = Filter.new(catalog, [copy "lr=".bytes], "host"), output = List<u8>()
  filter.rewrite(load_hv + lines, edit output)
  output.utf8()?.strip_prefix(load_hv)
}

test "xterm's and tmux's color resets hide no address or return address" {
  lines = """
    [cpu0 #2 r1] lr=\u{1b}(B\u{1b}[m0xa0001060
    [cpu0 #3 r1] lr=\u{1b}[m\u{f}0xa0001340
    [cpu0 #4 r1] pc=\u{1b}[m\u{1b}(B0xa0001210
    [cpu0 #5 r1] \u{1b})0lr=0xa0001260\u{e}0xa0001340
    [cpu0 #6 r1] pc=(B0xa0001210
    """
  expect rewritten(lines, reads_places: true) == """
    [cpu0 #2 r1] lr=\u{1b}(B\u{1b}[mhv!handle_exit+0x60 (decode_exit at decode.h:33 inlined in handle_exit at exit.c:88)
    [cpu0 #3 r1] lr=\u{1b}[m\u{f}hv!bad_exit+0x40 (at exit.c:61)
    [cpu0 #4 r1] pc=\u{1b}[m\u{1b}(Bhv!panic+0x10 (at panic.c:17)
    [cpu0 #5 r1] \u{1b})0lr=hv!panic+0x60 (at panic.c:17)\u{e}hv!bad_exit+0x40 (at exit.c:61)
    [cpu0 #6 r1] pc=(B0xa0001210
    """
}
