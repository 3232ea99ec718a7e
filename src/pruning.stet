// How a search forgets the ways that it has bettered. In a dense graph, nearly every step can make
// a label, but only the best one for each node and those that were expanded are of any use.

part of frontier

// The labels that a pruning keeps. They stay in the same order, so no tie is broken differently.
pub data Renumbering {
  kept: List<Size>,     // The old number of each label that's kept.
  numbers: List<Size>,  // The new number of each old label, if it's kept.
}

// Whether about half of the labels can go, which pays for a pass over them all.
pub fn Frontier.is_cluttered(self) -> Bool { @labels.size > 2 * (@cheapest.size + @expansions) }

// Drops the labels that have been beaten and lead to no other, except for one that the caller
// holds.
pub fn Frontier.prune(edit self, held: Size?) -> Renumbering {
  claim @is_pruned_from(old self, result) and (if held is some(label) { result.keeps(label) })
  claim identical(@asked, old @asked)

  plan = @plan_pruning(held)
  labels = plan.kept.map(number => {
    Label { position, cost, parent } = @labels[number]
    Label { position, cost, parent: plan.number_of(parent) }
  })

  queue = @pruned_queue(plan)
  renumber(edit @cheapest, plan.numbers)
  @labels = labels
  @queue = queue
  plan
}

pub fn Renumbering.number_of(self, label: Size?) -> Size? { @numbers[try label] }

fn Frontier.plan_pruning(self, held: Size?) -> Renumbering {
  claim @may_be_pruned_by(result) and (if held is some(label) { result.keeps(label) })

  var is_needed = List.filled(@labels.size, false)
  for at, label in @labels {
    invariant every done in 0..at {
      is_needed[@labels[done].parent else done] and (if @is_best(done) { is_needed[done] })
    }

    is_needed[label.parent else at] = true
    if not @is_beaten(at) { is_needed[at] = true }
  }

  if held is some(label) { is_needed[label] = true }
  Renumbering.keeping(is_needed)
}

fn Renumbering.keeping(is_needed: [Bool]) -> Renumbering {
  claim result.is_for(is_needed.size)
  claim every label in 0..is_needed.size {
    if is_needed[label] { result.keeps(label) }
  }

  var plan = Renumbering { kept: [], numbers: [] }
  for label in 0..is_needed.size {
    plan.numbers.push(plan.kept.size)
    if is_needed[label] { plan.kept.push(label) }
  }

  plan
}

// The entries of the labels that haven't been beaten, with their new numbers.
fn Frontier.pruned_queue(self, plan: Renumbering) -> Heap<Entry<C>> {
  proved require @may_be_pruned_by(plan)
  claim every entry in result.items() { @is_renumbered(entry, plan) }
  claim every entry in @queue.items() { @is_carried_into(entry, result.items(), plan) }
  claim if is_lawful<C>() { is_heap(result.items(), comes_before) }

  var entries = List<Entry<C>>()
  for at, entry in @queue.unordered() {
    invariant every made in entries { @is_renumbered(made, plan) }
    invariant every done in 0..at { @is_carried_into(@queue.items()[done], entries, plan) }

    if @is_beaten(entry.label) { continue }
    entries.push(Entry { ..entry, label: plan.numbers[entry.label] })
  }

  proof entries_are_ranked(entries)
  Heap.of(entries, comes_before)
}

fn renumber<N: Key + Copy + Owned>(edit cheapest: Map<N, Size>, numbers: [Size]) {
  proved require every position in 0..cheapest.size { cheapest.value_at(position) < numbers.size }
  claim cheapest.size == old cheapest.size and every position in 0..cheapest.size {
    cheapest.key_at(position) == (old cheapest).key_at(position)
      and cheapest.value_at(position) == numbers[(old cheapest).value_at(position)]
  }

  for position in 0..cheapest.size {
    edit best = cheapest.value_at(position)
    best = numbers[best]
  }
}
