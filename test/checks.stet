// Prints what a script checks, and counts what it missed.

pub type Checks { misses: Size }

pub fn Checks.new() -> Checks { Checks { misses: 0 } }

pub fn Checks.that(edit self, what: Str, holds: Bool) {
  Console.print("  {if holds { "ok" } else { "MISSED" }}: {what}")
  if not holds { @misses += 1 }
}

pub fn Checks.near(edit self, what: Str, found: F64, exact: F64, margin: F64) {
  @that("{what} is {found}, for {exact} +- {margin}", (found - exact).abs() <= margin)
}

pub fn Checks.exit_code(self) -> u8 {
  if @misses == 0 { 0 } else { 1 }
}
