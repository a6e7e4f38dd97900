// Following chains of attachments, which may be long and may form cycles.
import ./tags { FileId }

// The files that each file leads to.
pub type Links = Map<FileId, List<FileId>>

// How a file was reached. For a starting file, `start` and `previous` are that file.
pub data Trail { start: FileId, previous: FileId, steps: Int }

pub type Trails = Map<FileId, Trail>

pub spec fn leads(links: Links, source: FileId, target: FileId) -> Bool {
  links.get(source) is some(targets) and targets.has(target)
}

spec fn has_targets_of(trails: Trails, links: Links, source: FileId) -> Bool {
  if links.get(source) is some(targets) {
    every target in targets { trails.has(target) }
  }
}

pub spec fn is_closed(trails: Trails, links: Links) -> Bool {
  every source, _ in trails { has_targets_of(trails, links, source) }
}

// Whether a trail is that of its previous file, with one more step.
pub spec fn Trail.extends_one_of(self, trails: Trails) -> Bool {
  trails.get(@previous) is some(earlier) and earlier.start == @start and earlier.steps + 1 == @steps
}

pub spec fn run_forward(trails: Trails, links: Links) -> Bool {
  every id, trail in trails {
    trail.steps >= 0
      and (trail.start == id and trail.steps == 0
        or leads(links, trail.previous, id) and trail.extends_one_of(trails))
  }
}

pub spec fn run_backward(trails: Trails, links: Links) -> Bool {
  every id, trail in trails {
    trail.steps >= 0
      and (trail.start == id and trail.steps == 0
        or leads(links, id, trail.previous) and trail.extends_one_of(trails))
  }
}

pub spec fn are_true(trails: Trails, starts: [FileId], links: Links) -> Bool {
  run_forward(trails, links) and every _, trail in trails { starts.has(trail.start) }
}

spec fn lists_keys(queue: [FileId], trails: Trails) -> Bool {
  (every id in queue { trails.has(id) }) and every id, _ in trails { queue.has(id) }
}

// Returns the starting files and all that they lead to, each by a shortest way.
pub fn follow(starts: [FileId], links: Links) -> Trails {
  claim every start in starts { result.has(start) }
  claim is_closed(result, links)
  claim are_true(result, starts, links)

  var trails = Trails(), queue = List<FileId>()
  for start in starts {
    trails[start] = Trail { start, previous: start, steps: 0 }
    queue.push(start)
  }

  var done = 0
  while done < queue.size {
    // The queue has every file that's been reached, and those before `done` have been followed.
    invariant lists_keys(queue, trails)
      and are_true(trails, starts, links)
      and 0 <= done <= queue.size
      and every i in 0..done { has_targets_of(trails, links, queue[i]) }

    previous = queue[done]
    Trail { start, steps, .. } = copy trails[previous]
    if links.get(previous) is some(targets) {
      for at, target in targets {
        invariant lists_keys(queue, trails) and are_true(trails, starts, links)
        invariant done < queue.size
          and queue[done] == previous
          and trails.get(previous)?.steps == steps
          and trails.get(previous)?.start == start
        invariant every i in 0..done { has_targets_of(trails, links, queue[i]) }
        invariant every i in 0..at { trails.has(targets[i]) }

        if not trails.has(target) {
          trails[target] = Trail { start, previous, steps: steps + 1 }
          queue.push(target)
        }
      }
    }

    done += 1
  }

  trails
}

pub fn reversed(links: Links) -> Links {
  claim every source, targets in links {
    every target in targets { leads(result, target, source) }
  }

  claim every target, sources in result {
    every source in sources { leads(links, source, target) }
  }

  var sources = Links()
  for source, targets in links {
    for target in targets { sources.get_or_insert(target, []).push(source) }
  }

  sources
}

// Whether `trails` has every file that leads to one of its own.
pub spec fn is_closed_backward(trails: Trails, links: Links) -> Bool {
  every source, targets in links {
    every target in targets {
      if trails.has(target) { trails.has(source) }
    }
  }
}

// A search that starts outside such a set stays outside it.
pub proof fn stays_outside(
  trails: Trails,
  starts: [FileId],
  links: Links,
  behind: Trails,
  id: FileId,
) {
  require are_true(trails, starts, links) and trails.has(id)
  require every start in starts { not behind.has(start) }
  require is_closed_backward(behind, links)
  claim not behind.has(id)
  decreases trails[id].steps

  if not starts.has(id) {
    stays_outside(trails, starts, links, behind, trails[id].previous)
  }
}

// A property of the starting files that every link passes on is a property of all that's reached.
pub proof fn passes_on(
  trails: Trails,
  links: Links,
  id: FileId,
  trail: Trail,
  property: pure fn(FileId) -> Bool,
) {
  require run_forward(trails, links) and trails.get(id) == trail and property(trail.start)
  require every source, targets in links {
    every target in targets {
      if property(source) { property(target) }
    }
  }

  claim property(id)
  decreases trail.steps

  if trail.steps > 0 and trails.get(trail.previous) is some(earlier) {
    passes_on(trails, links, trail.previous, earlier, property)
  }
}

// Whether a file is within one more step than any file that it leads to.
spec fn counts_steps(links: Links, is_within: pure fn(FileId, Int) -> Bool) -> Bool {
  every source, targets in links {
    every target in targets {
      every depth: Int {
        if depth > 0 and is_within(target, depth - 1) { is_within(source, depth) }
      }
    }
  }
}

// The start of a file's trail needs that file. `is_within(user, depth)` is the caller's own way to
// say that `user` needs it by a chain of at most `depth` attachments.
pub proof fn start_needs(
  trails: Trails,
  links: Links,
  id: FileId,
  trail: Trail,
  is_within: pure fn(FileId, Int) -> Bool,
) {
  require run_forward(trails, links) and trails.get(id) == trail
  require is_within(id, 0) and counts_steps(links, is_within)
  claim is_within(trail.start, trail.steps)

  // The walk back begins at the file itself, which is no steps away.
  walk_back(trails, links, id, trail, 0, is_within)
}

// `id` is the file on the trail that's `depth` steps before its end.
proof fn walk_back(
  trails: Trails,
  links: Links,
  id: FileId,
  trail: Trail,
  depth: Int,
  is_within: pure fn(FileId, Int) -> Bool,
) {
  require run_forward(trails, links) and trails.get(id) == trail
  require depth >= 0 and depth + trail.steps <= Int.max_value()
  require is_within(id, depth) and counts_steps(links, is_within)
  claim is_within(trail.start, depth + trail.steps)
  decreases trail.steps

  if trail.steps > 0 and trails.get(trail.previous) is some(earlier) {
    walk_back(trails, links, trail.previous, earlier, depth + 1, is_within)
  }
}
