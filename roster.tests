import random

test "a roster agrees with a sorted list, and lets go of what it drops" (seed: u64) {
  var rng = random.new(seed), roster = Roster.new(), model = List<Member>()
  var unused = List.filled_by(200, n => Member { serial: n, fingerprint: rng.next() })
  rng.shuffle(edit unused)
  while unused.size >= 4 {
    others = unused.split_off(unused.size - rng.below(5)).sorted_by(member => member.serial)
    roster.merge(others)
    model = (model + others).sorted_by(member => member.serial)
    for _ in 0..min(rng.below(4), model.size) {
      roster.drop_oldest()
      model.remove(0)
    }

    expect roster.members() == model
    expect roster.all_serials.size <= 2 * model.size
  }
}
