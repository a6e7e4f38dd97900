// Following chains of attachments, which may be long and may form cycles.
import ./tags { FileId }

// The files that each file leads to.
pub type Links = Map<FileId, List<FileId>>

// How a file was reached. For a starting file, both fields are that file.
pub data Trail { start: FileId, previous: FileId }

// Returns the starting files and all that they lead to, each by a shortest way.
pub fn follow(starts: [FileId], links: Links) -> Map<FileId, Trail> {
  var trails = Map<FileId, Trail>(), queue = List<FileId>()
  for start in starts {
    trails[start] = Trail { start, previous: start }
    queue.push(start)
  }

  var done = 0
  while done < queue.size {
    previous = queue[done]
    start = trails[previous].start
    if links.get(previous) is some(targets) {
      for target in targets {
        if not trails.has(target) {
          trails[target] = Trail { start, previous }
          queue.push(target)
        }
      }
    }

    done += 1
  }

  trails
}

pub fn reversed(links: Links) -> Links {
  var sources = Links()
  for source, targets in links {
    for target in targets { sources.get_or_insert(target, []).push(source) }
  }

  sources
}
