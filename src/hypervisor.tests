// Checks the filter against a simulated hypervisor, which knows the truth and which lines were
// lost. It works out each expected line from README.md's rules, and only uses the filter's code to
// tell whether a damaged stamp still parses.
import random
import ./joins { joined_note, loses_both }
import ./runners { feed, filter_of }

// Each slot can hold one module, and every context uses the same slots.
const slot_count = 3
const slot_size = 0x10

// A module's one function covers offsets 4 to 11, and there's no table for build 3.
const tables: List<[u8]> = [
  "MODULE Linux x86_64 0 net\nFUNC 4 8 0 net_v0\n",
  "MODULE Linux x86_64 1 net\nFUNC 4 8 0 net_v1\n",
  "MODULE Linux x86_64 2 net\nFUNC 4 8 0 net_v2\n",
]

type Guest {
  builds_by_slot: Map<Int, Int> = Map(),
  revision: Int = 0,
  has_missed_change: Bool = false,
}

type Cpu { guest: Int = 0, line: Int = 0, is_followed: Bool, was_heard: Bool = false }

type Hypervisor { cpus: List<Cpu>, guests: List<Guest> = List.filled(3, Guest {}) }

// Each processor starts in g0, whether or not the filter was told so.
fn Hypervisor.new(is_start_known: Bool) -> Hypervisor {
  Hypervisor { cpus: List.filled(3, Cpu { is_followed: is_start_known }) }
}

type Action = talk | switch(guest: Int) | toggle(slot: Int, build: Int) | reset

// Carries out the action, and returns its announcement.
fn Hypervisor.perform(edit self, cpu_id: Int, action: Action, is_lost: Bool) -> Text {
  edit cpu = @cpus[cpu_id]
  cpu.line += 1
  if not is_lost { cpu.was_heard = true }
  cpu.is_followed = not is_lost and (cpu.is_followed or action is :switch(_))
  edit guest = @guests[cpu.guest]
  match action {
    :talk => ""
    :switch(next) => {
      cpu.guest = next
      " switch g{next}"
    }
    :reset => {
      guest = Guest { revision: guest.revision + 1, has_missed_change: not cpu.is_followed }
      " reset"
    }
    :toggle(slot, build) => {
      guest.revision += 1
      if not cpu.is_followed { guest.has_missed_change = true }
      base = "0x{(slot * slot_size).hex(1)}"
      if guest.builds_by_slot.swap_remove(slot) is not none { return " unload net {base}" }
      guest.builds_by_slot[slot] = build
      " load net {base} 0x{slot_size.hex(1)} {build}"
    }
  }
}

// Carries out the action, and returns its stamp.
fn Hypervisor.print(edit self, cpu_id: Int, action: Action, is_lost: Bool) -> Text {
  announcement = @perform(cpu_id, action, is_lost)
  cpu = @cpus[cpu_id]
  "[cpu{cpu_id} #{cpu.line} r{@guests[cpu.guest].revision}{announcement}]"
}

fn Hypervisor.doubt_note(self, cpu_id: Int) -> Text? {
  cpu = @cpus[cpu_id]
  if not cpu.is_followed { return " [uncertain: cpu{cpu_id}'s context is unknown]" }
  if @guests[cpu.guest].has_missed_change {
    return " [uncertain: g{cpu.guest}'s modules are unknown]"
  }

  none
}

fn Hypervisor.expected_text(self, cpu_id: Int, address: Int) -> Text {
  raw = "0x{address.hex(1)}"
  if @doubt_note(cpu_id) is some(note) { return raw + note }

  guest = @guests[@cpus[cpu_id].guest]
  build = guest.builds_by_slot.get(address / slot_size) else return raw
  offset = address % slot_size
  if build == 3 {
    return "{raw} (net+0x{offset.hex(1)}: symbols are for another build)"
  }

  if not (4 <= offset <= 11) { return "{raw} (net+0x{offset.hex(1)}: not in a function)" }
  "net!net_v{build}+0x{offset - 4}"
}

fn random_action(edit rng: random.Rng) -> Action {
  match rng.below(16) {
    0 => :reset
    1..=5 => :switch(rng.below(3))
    6..=10 => :toggle(rng.below(slot_count), rng.below(4))
    else => :talk
  }
}

// Loses or changes one byte.
fn damaged(edit rng: random.Rng, stamp: Str) -> List<u8> {
  var bytes = copy stamp.bytes
  at = rng.below(bytes.size)
  byte = u8(rng.below(256))
  if byte == '\n' or rng.below(2) == 0 { _ = bytes.remove(at) } else { bytes[at] = byte }
  bytes
}

// Prints two lines that run together, with the second's stamp damaged. Returns them, and the note
// that they should get. The second is always lost.
fn Hypervisor.print_joined(edit self, edit rng: random.Rng, text: Str) -> (List<u8>, Text) {
  (first_cpu, first_action) = (rng.below(3), random_action(edit rng))
  (second_cpu, second_action) = (rng.below(3), random_action(edit rng))
  var both_lost = copy self
  first = both_lost.print(first_cpu, first_action, is_lost: true)
  second = damaged(edit rng, both_lost.print(second_cpu, second_action, is_lost: true))
  line = concat([first, text, second, text])
  if first_action != :talk or loses_both(second) {
    self = both_lost
    return (line, "")
  }

  _ = @print(first_cpu, first_action, is_lost: false)
  note = @doubt_note(first_cpu) else joined_note
  _ = @print(second_cpu, second_action, is_lost: true)
  (line, note)
}

test "whichever lines are lost, each line is named truly or marked as uncertain" (seed: u64) {
  loss_percent = each(0, 3, 30)
  restart_percent = each(0, 2)
  is_start_known = each(false, true)
  var rng = random.new(seed)
  var filter = filter_of(tables, start_context: if is_start_known { "g0" } else { none })
  var hypervisor = Hypervisor.new(is_start_known)
  for _ in 0..300 {
    cpu_id = rng.below(3)
    is_lost = rng.below(100) < loss_percent

    // A restart can only be noticed if its first line to arrive has a number that goes back.
    would_show = not is_lost and hypervisor.cpus[cpu_id].was_heard
    if would_show and rng.below(100) < restart_percent {
      hypervisor = Hypervisor.new(is_start_known)
    }

    stamp = hypervisor.print(cpu_id, random_action(edit rng), is_lost)
    address = rng.below((slot_count + 1) * slot_size)
    text = " 0x{address.hex(1)}"
    if not is_lost {
      expect feed(edit filter, stamp + text).utf8()
        == "{stamp} {hypervisor.expected_text(cpu_id, address)}"
    }

    if rng.below(200) < loss_percent {
      (garbled, note) = hypervisor.print_joined(edit rng, text)
      expect feed(edit filter, garbled) == concat([garbled, note])
    }
  }
}
