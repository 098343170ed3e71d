// An older save may have names that are now refused, because they pass for a tag or for nothing.
import ./names { gist, misreading }
import ./progress { Progress }

// The same save with "Fish 1", "Fish 2" and so on in place of those names.
pub fn with_stand_ins(take saved: Progress) -> Progress {
  stand_ins = stand_ins_for(every_name(saved))
  for _, edit name in saved.names { name = stand_ins.get(name) else name }
  for edit change in saved.changes {
    if edit change is :rename((_, name)) { name = stand_ins.get(name) else name }
  }

  saved
}

// A stand-in is neither a pet name nor one of the saved names, so it can't be in the way of any
// other page's.
fn stand_ins_for(saved: [Text]) -> Map<Text, Text> {
  taken = Set.of(saved.map(name => gist(name)))
  var stand_ins = Map<Text, Text>(), number = 0
  for name in saved {
    // An empty name was never allowed, so that's damage.
    if name.is_empty() or misreading(name) is none or stand_ins.has(name) { continue }
    number += 1
    while taken.has(gist("Fish {number}")) { number += 1 }
    stand_ins[name] = "Fish {number}"
  }

  stand_ins
}

fn every_name(saved: Progress) -> List<Text> {
  var names = saved.names.values()
  for change in saved.changes {
    if change is :rename((_, name)) { names.push(name) }
  }

  names
}
