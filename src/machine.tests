import ./stamps

// Says what's known at the last of these stamps: a context and its modules, or what's in doubt.
fn after(lines: [Str]) -> Text {
  var machine = Machine.new(), known = ""
  for line in lines {
    stamped = stamps.find("[{line}]") else panic("the test's stamps are valid")
    known = match machine.observe(stamped.stamp) {
      :certain(context) => {
        names = machine.layouts[context].modules.entries.map(entry => entry.value.name)
        "{context}: {names.join(" ")}"
      }
      :uncertain(:unknown_context) => "which context?"
      :uncertain(:unknown_modules(context)) => "{context}?"
    }
  }

  known
}

// cpu0 and cpu2 run a, and cpu1 runs b. Both contexts have a module at the same address.
fn after_boot(lines: [Str]) -> Text {
  var all: List<Str> = [
    "cpu0 #1 r0 switch a",
    "cpu1 #1 r0 switch b",
    "cpu0 #2 r1 load net 0x100 0x100 aa",
    "cpu1 #2 r1 load disk 0x100 0x100 bb",
    "cpu2 #1 r1 switch a",
  ]
  all.extend(lines)
  after(all)
}

expect after(["cpu0 #1 r0"]) == "which context?"

test "each processor sees the modules of the context that it last switched to" {
  expect after_boot(["cpu0 #3 r1"]) == "a: net"
  expect after_boot(["cpu1 #3 r1"]) == "b: disk"
  expect after_boot(["cpu0 #3 r1 switch b", "cpu0 #4 r1"]) == "b: disk"
}

test "a load or an unload reaches every processor in its context, and no other" {
  expect after_boot(["cpu0 #3 r2 load usb 0x200 0x10 cc", "cpu2 #2 r2"]) == "a: net usb"
  expect after_boot(["cpu0 #3 r2 unload net 0x100", "cpu2 #2 r2"]) == "a: "
  expect after_boot(["cpu0 #3 r2 unload net 0x100", "cpu1 #3 r1"]) == "b: disk"
}

test "a processor that loses a line is in doubt until it announces a switch" {
  expect after_boot(["cpu0 #4 r1"]) == "which context?"
  expect after_boot(["cpu0 #4 r1", "cpu0 #5 r1"]) == "which context?"
  expect after_boot(["cpu0 #4 r1", "cpu2 #2 r1"]) == "a: net"
  expect after_boot(["cpu0 #4 r1", "cpu0 #5 r1 switch a"]) == "a: net"
}

test "a lost change is noticed at once by another processor in that context" {
  expect after_boot(["cpu2 #2 r2"]) == "a?"
  expect after_boot(["cpu2 #2 r2", "cpu1 #3 r1"]) == "b: disk"
}

test "a context that loses a change is in doubt until it's reset" {
  lost = "cpu2 #2 r2"
  expect after_boot([lost, "cpu2 #3 r2 switch a"]) == "a?"
  expect after_boot([lost, "cpu2 #3 r1"]) == "a?"
  expect after_boot([lost, "cpu2 #3 r3 load usb 0x200 0x10 cc"]) == "a?"
  expect after_boot([lost, "cpu2 #3 r3 reset", "cpu2 #4 r4 load usb 0x200 0x10 cc"]) == "a: usb"
  expect after_boot([lost, "cpu2 #3 r3 reset", "cpu2 #5 r4 switch a"]) == "a?"
}

test "a change from a processor in doubt isn't given to the context that it used to run" {
  change = "cpu0 #4 r2 load usb 0x200 0x10 cc"
  expect after_boot([change, "cpu2 #2 r1"]) == "a: net"
  expect after_boot([change, "cpu1 #3 r2"]) == "b?"
}

test "a change that contradicts what's loaded puts its context in doubt" {
  change = each("load usb 0x1ff 0x10 cc", "unload usb 0x100", "unload net 0x101", "unload net 0x0")
  expect after_boot(["cpu0 #3 r2 {change}"]) == "a?"
  expect after_boot(["cpu0 #3 r2 {change}", "cpu2 #2 r2"]) == "a?"
}

test "nothing from before a restart is used after it" {
  expect after_boot(["cpu0 #1 r0 switch a"]) == "a: "
  expect after_boot(["cpu0 #1 r0 switch a", "cpu1 #3 r1"]) == "which context?"
  expect after_boot(["cpu0 #2 r1 switch b"]) == "b?"
}
