import random
import ./samples { load_hv }
import ./stamps

// Says what's known at this stamp: a context and its modules, or what's in doubt.
fn Machine.known_at(edit self, line: Str) -> Text {
  whole = stamps.find_whole("[{line}]") else panic("the test's stamps are valid")
  match @observe(whole.stamp) {
    :certain(context) => {
      names = @layouts[context].modules.entries.map(entry => entry.value.name)
      "{context}: {names.join(" ")}"
    }
    :uncertain(:unknown_context) => "which context?"
    :uncertain(:unknown_modules(context)) => "{context}?"
  }
}

fn after(lines: [Str], start_context: Text? = none) -> Text {
  var machine = Machine.new(start_context), known = ""
  for line in lines { known = machine.known_at(line) }
  known
}

// cpu0 and cpu2 run a, and cpu1 runs b. Both contexts have a module at the same address.
fn after_boot(lines: [Str]) -> Text {
  var all: List<Str> = [
    "cpu0 #1 r0 switch a",
    "cpu1 #1 r0 switch b",
    "cpu0 #2 r1 load net 0x100 0x100 aa",
    "cpu1 #2 r1 load disk 0x100 0x100 bb",
    "cpu2 #1 r1 switch a",
  ]
  all.extend(lines)
  after(all)
}

expect after(["cpu0 #1 r0"]) == "which context?"

test "each processor sees the modules of the context that it last switched to" {
  expect after_boot(["cpu0 #3 r1"]) == "a: net"
  expect after_boot(["cpu1 #3 r1"]) == "b: disk"
  expect after_boot(["cpu0 #3 r1 switch b", "cpu0 #4 r1"]) == "b: disk"
}

test "a load or an unload reaches every processor in its context, and no other" {
  expect after_boot(["cpu0 #3 r2 load usb 0x200 0x10 cc", "cpu2 #2 r2"]) == "a: net usb"
  expect after_boot(["cpu0 #3 r2 unload net 0x100", "cpu2 #2 r2"]) == "a: "
  expect after_boot(["cpu0 #3 r2 unload net 0x100", "cpu1 #3 r1"]) == "b: disk"
}

test "a processor that loses a line is in doubt until it announces a switch" {
  expect after_boot(["cpu0 #4 r1"]) == "which context?"
  expect after_boot(["cpu0 #4 r1", "cpu0 #5 r1"]) == "which context?"
  expect after_boot(["cpu0 #4 r1", "cpu2 #2 r1"]) == "a: net"
  expect after_boot(["cpu0 #4 r1", "cpu0 #5 r1 switch a"]) == "a: net"
}

test "a lost change is noticed at once by another processor in that context" {
  expect after_boot(["cpu2 #2 r2"]) == "a?"
  expect after_boot(["cpu2 #2 r2", "cpu1 #3 r1"]) == "b: disk"
}

test "a context that loses a change is in doubt until it's reset" {
  lost = "cpu2 #2 r2"
  expect after_boot([lost, "cpu2 #3 r2 switch a"]) == "a?"
  expect after_boot([lost, "cpu2 #3 r1"]) == "a?"
  expect after_boot([lost, "cpu2 #3 r3 load usb 0x200 0x10 cc"]) == "a?"
  expect after_boot([lost, "cpu2 #3 r3 reset", "cpu2 #4 r4 load usb 0x200 0x10 cc"]) == "a: usb"
  expect after_boot([lost, "cpu2 #3 r3 reset", "cpu2 #5 r4 switch a"]) == "a?"
}

test "a context in doubt isn't taken for a new one, when its revision goes back to the start" {
  back = "cpu0 #3 r0 switch a"
  expect after_boot([back]) == "a?"
  next = each("r0", "r0 switch a", "r1 load usb 0x200 0x10 cc")
  expect after_boot([each(back, "cpu0 #3 r2"), "cpu0 #4 {next}"]) == "a?"
}

test "a change from a processor in doubt isn't given to the context that it used to run" {
  change = "cpu0 #4 r2 load usb 0x200 0x10 cc"
  expect after_boot([change, "cpu2 #2 r1"]) == "a: net"
  expect after_boot([change, "cpu1 #3 r2"]) == "b?"
}

test "a change that contradicts what's loaded puts its context in doubt" {
  change = each("load usb 0x1ff 0x10 cc", "unload usb 0x100", "unload net 0x101", "unload net 0x0")
  expect after_boot(["cpu0 #3 r2 {change}"]) == "a?"
  expect after_boot(["cpu0 #3 r2 {change}", "cpu2 #2 r2"]) == "a?"
}

test "nothing from before a restart is used after it" {
  expect after_boot(["cpu0 #1 r0 switch a"]) == "a: "
  expect after_boot(["cpu0 #1 r0 switch a", "cpu1 #3 r1"]) == "which context?"
  expect after_boot(["cpu0 #2 r1 switch b"]) == "b?"
}

test "a restart ends every doubt from before it" {
  expect after_boot(["cpu1 #3 r5", "cpu0 #1 r0 switch a", "cpu1 #1 r0 switch b"]) == "b: "
}

fn from_host(lines: [Str]) -> Text { after(lines, start_context: "host") }

fn after_hv_load(lines: [Str]) -> Text {
  var all: List<Str> = [load_hv.trim_chars(ascii_set("[]\n"))]
  all.extend(lines)
  from_host(all)
}

test "each processor runs the start context until its first switch" {
  expect from_host(["cpu0 #1 r0"]) == "host: "
  expect after_hv_load([each("cpu0 #2 r1", "cpu1 #1 r1")]) == "host: hv"
  expect after_hv_load(["cpu0 #2 r0 switch a", "cpu0 #3 r0"]) == "a: "
  expect from_host(["cpu0 #0 r0 switch a", "cpu0 #1 r0"]) == "a: "
}

test "a lost line may have been a switch out of the start context" {
  expect after_hv_load([each("cpu0 #3 r1", "cpu1 #2 r1", "cpu1 #0 r1")]) == "which context?"
  expect after_hv_load(["cpu0 #2 r0 switch a", "cpu0 #4 r1"]) == "which context?"
  expect after_hv_load(["cpu1 #2 r2 unload hv 0xa0000000", "cpu0 #2 r1"]) == "host: hv"
}

test "a processor that starts late doesn't end a doubt about the start context" {
  expect from_host(["cpu1 #1 r1"]) == "host?"
  expect after_hv_load(["cpu0 #2 r2", "cpu1 #1 r{each(0..3)}"]) == "host?"
}

test "after a restart, the start context is empty, and only a line #1 is known to be in it" {
  guest = "cpu0 #2 r0 switch a"
  expect after_hv_load([guest, "cpu0 #1 r0"]) == "host: "
  expect after_hv_load([guest, "cpu0 #2 r0"]) == "which context?"
  expect after_hv_load([guest, "cpu0 #2 r0", "cpu1 #1 r0"]) == "host: "
}

// A plain model of the rules in README.md and NOTES.md, for stamps that needn't tell the truth. A
// module fills one slot, and is named "" while the slot is empty.
type ModelCpu { line: Int? = none, guest: Int? = none }
type ModelGuest { revision: Int = 0, slots: List<Text> = ["", ""], is_doubted: Bool = false }

type Model {
  start_guest: Int?,
  cpus: List<ModelCpu> = List.filled(2, ModelCpu {}),
  guests: List<ModelGuest> = List.filled(2, ModelGuest {}),
}

type Action = talk | switch(guest: Int) | load(Text, slot: Int) | unload(Text, slot: Int) | reset

fn ModelGuest.apply(edit self, revision: Int, action: Action) {
  match action {
    :talk | :switch(_) => if revision != @revision { @is_doubted = true }
    :reset => self = ModelGuest {}
    :load(name, slot) => {
      if revision != @revision + 1 or @slots[slot] != "" { @is_doubted = true }
      @slots[slot] = name
    }
    :unload(name, slot) => {
      if revision != @revision + 1 or @slots[slot] != name { @is_doubted = true }
      @slots[slot] = ""
    }
  }

  @revision = revision
}

fn Model.known_at(edit self, cpu_id: Int, line: Int, revision: Int, action: Action) -> Text {
  if @cpus[cpu_id].line is some(last) and line <= last {
    self = Model { start_guest: @start_guest }
  }

  edit cpu = @cpus[cpu_id]
  if cpu.line != line - 1 { cpu.guest = none }
  if cpu.line is none and line == 1 { cpu.guest = @start_guest }
  if action is :switch(next) { cpu.guest = next }
  cpu.line = line
  id = cpu.guest else return "which context?"

  edit guest = @guests[id]
  guest.apply(revision, action)
  if guest.is_doubted { return "g{id}?" }
  "g{id}: {guest.slots.filter(name => name != "").join(" ")}"
}

// Returns the revision that would follow on from the guest's last line.
fn Model.next_revision(self, cpu_id: Int, action: Action) -> Int {
  if action is :switch(next) { return @guests[next].revision }
  id = @cpus[cpu_id].guest else @start_guest else return 0
  @guests[id].revision + if action is :talk { 0 } else { 1 }
}

fn Action.announcement(self) -> Text {
  match self {
    :talk => ""
    :switch(guest) => " switch g{guest}"
    :load(name, slot) => " load {name} 0x{slot}0 0x10 aa"
    :unload(name, slot) => " unload {name} 0x{slot}0"
    :reset => " reset"
  }
}

fn random_action(edit rng: random.Rng) -> Action {
  match rng.below(10) {
    0 => :reset
    1..=3 => :switch(rng.below(2))
    4..=5 => :load("m{rng.below(2)}", rng.below(2))
    6 => :unload("m{rng.below(2)}", rng.below(2))
    else => :talk
  }
}

// Now and then, a counter goes back, repeats or jumps.
fn random_counter(edit rng: random.Rng, next: Int, wrong_percent: Int) -> Int {
  if rng.below(100) < wrong_percent { rng.below(next + 3) } else { next }
}

test "whatever the counters do, the machine agrees with a plain model" (seed: u64) {
  wrong_percent = each(3, 20)
  start_guest: Int? = each(none, 0)
  var rng = random.new(seed), model = Model { start_guest }
  var machine = Machine.new(start_guest.map(id => "g{id}"))
  for _ in 0..300 {
    cpu_id = rng.below(2)
    action = random_action(edit rng)
    line = random_counter(edit rng, (model.cpus[cpu_id].line else 0) + 1, wrong_percent)
    revision = random_counter(edit rng, model.next_revision(cpu_id, action), wrong_percent)
    expect machine.known_at("cpu{cpu_id} #{line} r{revision}{action.announcement()}")
      == model.known_at(cpu_id, line, revision, action)
  }
}
