// How every script counts and prints its failures.

const most_printed = 5

// There's an item for each case that was tried, which says what's wrong with it, if anything is.
pub fn all_pass(cases: Str, faults: [Text?]) -> Bool {
  found = faults.filter_map(it => it)
  for fault in found[..min(found.size, most_printed)] { Console.print(fault) }
  Console.print("Of {faults.size} {cases}, {found.size} failed.")
  found.is_empty()
}

// A script would show little if few of its cases did what it's there to try.
pub fn are_enough(cases: Str, count: Int, least: Int) -> Bool {
  Console.print("There were {count} {cases}, and at least {least} are needed.")
  count >= least
}

pub fn exit_code(checks: [Bool]) -> u8 {
  if checks.has(false) { 1 } else { 0 }
}
