// Tests of color codes: where they end, and how they affect addresses and the damage test.
import server/scenarios { CommandResult }
import ./addresses { Address }
import ./damage
import ./joins { joined_note }
import ./runners { filter_of, returns, run_filter, run_main }
import ./samples { demo_tables, load_hv }

// What the lines become after hv's load, with `--start-in host --return-after lr=`.
fn rewritten(lines: Str, reads_places: Bool = false) -> Text? {
  filter = filter_of(demo_tables, reads_places, markers: ["lr="], start_context: "host")
  run_filter(filter, lines, boot: load_hv).into_text()
}

test "xterm's and tmux's color resets hide no address or return address" {
  lines = """
    [cpu0 #2 r1] lr=\u{1b}(B\u{1b}[m0xa0001060
    [cpu0 #3 r1] lr=\u{1b}[m\u{f}0xa0001340
    [cpu0 #4 r1] pc=\u{1b}[m\u{1b}(B0xa0001210
    [cpu0 #5 r1] \u{1b})0lr=0xa0001260\u{e}0xa0001340
    [cpu0 #6 r1] pc=(B0xa0001210
    """
  expect rewritten(lines, reads_places: true) == """
    [cpu0 #2 r1] lr=\u{1b}(B\u{1b}[mhv!handle_exit+0x60 (decode_exit at decode.h:33 inlined in handle_exit at exit.c:88)
    [cpu0 #3 r1] lr=\u{1b}[m\u{f}hv!bad_exit+0x40 (at exit.c:61)
    [cpu0 #4 r1] pc=\u{1b}[m\u{1b}(Bhv!panic+0x10 (at panic.c:17)
    [cpu0 #5 r1] \u{1b})0lr=hv!panic+0x60 (at panic.c:17)\u{e}hv!bad_exit+0x40 (at exit.c:61)
    [cpu0 #6 r1] pc=(B0xa0001210
    """
}

test "a code may have a space or punctuation before its last byte, if it has one" {
  lines = """
    [cpu0 #2 r1] pc=\u{1b}[!p0xa0001210
    [cpu0 #3 r1] lr=\u{1b}[2 q 0xa0001340
    [cpu0 #4 r1] lr=\u{1b}[2 0xa0001340
    [cpu0 #5 r1] lr=\u{1b}[2!0xa0001340
    """
  expect rewritten(lines) == """
    [cpu0 #2 r1] pc=\u{1b}[!phv!panic+0x10
    [cpu0 #3 r1] lr=\u{1b}[2 q hv!bad_exit+0x40
    [cpu0 #4 r1] lr=\u{1b}[2 hv!bad_exit+0x40
    [cpu0 #5 r1] lr=\u{1b}[2!0xa0001340 (hv+0x1340: not in a function)
    """
}

test "color inside an interval isn't taken for damage" {
  lines = """
    [cpu0 #2 r1] pc 0xa0001210 not in (0x1000, \u{1b}[1m0x2000\u{1b}[0m]
    \u{1b}[2m[cpu0 #3 r1]\u{1b}[0m pc 0xa0001210 not in (\u{1b}[1m0x1000, 0x2000\u{1b}(B\u{1b}[m]
    [cpu0 #4 r1] 0xa0001210
    """
  expect rewritten(lines) == lines.replace("0xa0001210", "hv!panic+0x10")
}

test "color makes no interval, and hides no damage in one" {
  lines = """
    [cpu0 #2 r1] \u{1b}[m\u{1b}(B 0x10, 0xa0001210]
    [cpu0 #3 r1] pc 0xa0001210 not in (lo[0], hi[0]]
    [cpu0 #4 r1] range (1, \u{1b}[1mpu1 #3 r1] at 0xa0001210

    """
  expect rewritten(lines + "[cpu0 #5 r1] 0xa0001210")
    == lines.replace("\n", "{joined_note}\n") + "[cpu0 #5 r1] hv!panic+0x10"
}

test "what looks like a code may be the rest of a stamp, or take an address's first byte"
    with scenarios {
  lines = """
    [cpu0 #2 r1] \u{1b}[9;0]0xa0001210
    [cpu0 #3 r1] 0xa0001210 (1, \u{1b}[1r2]
    [cpu0 #4 r1] 0xa0001210 \u{1b}[cpu1
    [cpu0 #5 r1] 0xa0001210 \u{1b}[1m 2]
    [cpu0 #6 r1] \u{1b}(0xa0001210 \u{1b}(00xa0001210
    [cpu0 #7 r1] 0xa0001210 (1, 2] (3, \u{1b}[1m4]
    [cpu0 #8 r1] 0xa0001210 (1, 2] 3]

    """
  printed = """
    [cpu0 #2 r1] \u{1b}[9;0]0xa0001210 [uncertain: two lines may have run together]
    [cpu0 #3 r1] 0xa0001210 (1, \u{1b}[1r2] [uncertain: two lines may have run together]
    [cpu0 #4 r1] 0xa0001210 \u{1b}[cpu1 [uncertain: two lines may have run together]
    [cpu0 #5 r1] 0xa0001210 \u{1b}[1m 2] [uncertain: two lines may have run together]
    [cpu0 #6 r1] \u{1b}(0xa0001210 \u{1b}(0hv!panic+0x10
    [cpu0 #7 r1] hv!panic+0x10 (1, 2] (3, \u{1b}[1m4]
    [cpu0 #8 r1] 0xa0001210 (1, 2] 3] [uncertain: two lines may have run together]

    """
  expect run_main(demo_tables, "--start-in host", lines, boot: load_hv)
    == CommandResult { stdout: printed }
}

expect addresses.find("\u{1b}[1;31m0x10\u{1b}[0m", 0)?.value == 0x10
expect addresses.find("\u{1b}[38:5:196m0x10", 0)?.value == 0x10

test "a color code counts as a space, except in a marker" {
  expect returns("e\u{1b}[1mlr=\u{1b}[0m0x1\u{1b}[31m0x2", ["lr="]) == [1, 2]
  expect returns("lr\u{1b}[0m=0x1", ["lr=", "lr ="]).is_empty()
  expect returns("\u{1b}[1m0x1", ["m", "1m", "[1m", "\u{1b}[1"]).is_empty()
  expect returns("\u{1b}[1m0x1 at \u{1b}[31m0x2", ["\u{1b}[31m"]) == [2]
}

test "what only resembles a short color code isn't one" {
  char = Char(u8(each(0..128)))
  expect (returns("lr=\u{1b}{char}B0x1", ["lr="]) == [1]) == (char is '(' | ')' | '[')
  expect (returns("lr=\u{1b}{each("(", ")")}{char}0x1", ["lr="]) == [1])
    == (char is '0'..='9' | 'A'..='Z' | 'a'..='z')
  expect (returns("lr={char}(B0x1", ["lr="]) == [1]) == (char == '\u{1b}')
  expect (returns("lr={char}0x1", ["lr="]) == [1]) == (char is '\u{e}' | '\u{f}' | ' ' | '\t' | ',')
}

// The first three ranges are ECMA-48's.
type Parameter = u8 where '0' <= it <= '?'
type Intermediate = u8 where ' ' <= it <= '/'
type Final = u8 where '@' <= it <= '~'
type CharsetName = u8 where it is '0'..='9' | 'A'..='Z' | 'a'..='z'

// Every whole color code.
type Code =
  | sequence(List<Parameter>, List<Intermediate>, Final)
  | first_charset(CharsetName)
  | second_charset(CharsetName)
  | shift_out
  | shift_in

// A sequence without its last byte.
fn unfinished(parameters: [Parameter], middle: [Intermediate]) -> Text {
  concat(["\u{1b}[", parameters.map(byte => u8(byte)), middle.map(byte => u8(byte))]).utf8_lossy()
}

fn Code.spelled(self) -> Text {
  match self {
    :sequence(parameters, middle, final) => "{unfinished(parameters, middle)}{Char(final)}"
    :first_charset(name) => "\u{1b}({Char(name)}"
    :second_charset(name) => "\u{1b}){Char(name)}"
    :shift_out => "\u{e}"
    :shift_in => "\u{f}"
  }
}

// A square bracket counts in the test for a damaged stamp, even as a code's last byte.
fn Code.ends_in_bracket(self) -> Bool { @spelled().bytes.last() is some('[' | ']') }

fn spelled(codes: [Code]) -> Text { codes.map(code => code.spelled()).join("") }

test "whole codes hide no address, nor that it's a return address" (
  before: List<Code>,
  after: List<Code>,
) {
  prefix = "{spelled(before)}lr={spelled(after)}"
  text = prefix + each("0xffffffff81000010", "ffffffff81000010")
  expect addresses.find(text, 0)
    == Address { value: 0xffff_ffff_8100_0010, start: prefix.size, end: text.size }
  expect addresses.return_starts(text, [copy "lr=".bytes]).has(prefix.size)
}

test "whole codes change no name" (drawn: List<Code>) {
  codes = spelled(drawn.filter(code => not code.ends_in_bracket()))
  expect rewritten("[cpu0 #2 r1] pc={codes}0xa0001300 {codes}lr={codes}0x0,{codes}0xa0001340")
    == "[cpu0 #2 r1] pc={codes}hv!bad_exit+0x0 {codes}lr={codes}0x0,{codes}hv!bad_exit+0x40"
}

test "a code with no last byte ends after its parameters" (
  parameters: List<Parameter>,
  middle: List<Intermediate>,
) {
  text = unfinished(parameters, middle) + each("", " ", "/?m", " 0x1", "\tm", "\u{7f}m", "é")
  expect end_of_code(text, 0) == unfinished(parameters, []).size
}

fn looks_joined(text: Str) -> Bool? {
  damage.believed_stamp("[cpu0 #2 r1] 0x1 {text}")?.looks_joined
}

// Every text of this many parentheses, commas and square brackets.
fn punctuation(size: Int) -> List<Text> {
  if size == 0 { return [""] }
  punctuation(size - 1).flat_map(start => "(),[]".char_list().map(mark => "{start}{mark}"))
}

test "wherever a code is, a ] ends an interval just when it does without it" (code: Code) {
  // The rest of the test for a damaged stamp still sees a code's brackets and labels.
  inserted = code.spelled()
  if code.ends_in_bracket() or (inserted.has('#') and inserted.has('r')) { return }

  for plain in punctuation(4) + ["(1, 2] (3, 4]", "(1, 2] 3]", "[(1, 2] 3]", "(a[0], b[0]]"] {
    expected = looks_joined(plain)
    expect looks_joined(plain.char_list().map(char => "{inserted}{char}").join("")) == expected
    for at in 0..plain.size {
      ends_revision = inserted.ends_with("r") and plain[at..].bytes is ['0'..='9', ']', ..]
      expect looks_joined(plain[..at] + inserted + plain[at..])
        == if ends_revision { true } else { expected }
    }
  }
}

test "a ] that's a code's last byte ends no interval, since it may be the end of a lost stamp" {
  expect looks_joined("{each("", "(1, 2", "[(1, 2]")}\u{1b}[{each("", "31", "2 ")}]0x2") == true
}

test "a revision in an interval is damage, even if its r could be a code's last byte" {
  expect looks_joined("(1, \u{1b}{each(")", "[1")}r2]") == true
}
