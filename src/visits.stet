// A visit is one sweep's look at one file. It checks that the file is safe to open, and queries it.
import glue
import io
import ./catalog { Entry }
import ./folders { Folder }
import ./kernel { Kernel }
import ./lock_list { LockList }
import ./queries
import ./survey { Findings, Obstacle, Outcome }
import ./waits

pub spec fn came_from_queries(outcome: Outcome) -> Bool {
  if outcome is :swept(findings) {
    (every lock in findings.locks { queries.was_revealed(lock) }) and every wait in findings.waits {
      if wait.target is some(target) { outcome.saw(target) }
    }
  } else {
    true
  }
}

// These claims see only this visit's queries, so an answer for another file or sweep won't do.
pub fn visit(folder: Folder, entry: Entry, list: LockList) -> Outcome {
  claim before Kernel.open(_, opened) { opened == entry.name }
  claim before Kernel.find_lock(file, _) {
    any Kernel.open returned opened { identical(file, opened) }
  }

  // The name may have passed to another file meanwhile, so it's the open file that's identified.
  claim Kernel.open.calls.size <= 1
  claim before Kernel.stat(file) {
    any Kernel.open returned opened { identical(file, opened) }
  }

  claim if result is :swept(findings) {
    queries.are_the_answers(findings.locks)
      and queries.account_for_every_byte(findings.locks)
      and queries.account_for_every_record(findings.locks, entry.layout)
      and last Kernel.stat returned stat
      and stat.id == findings.file
      and stat.size == findings.file_size
      and findings.is_flocked == list.flocked.has(stat.id.inode)
  }

  claim if result is :swept(findings) {
    waits.are_the_waits(findings.waits, findings.file, findings.locks, list.requests)
  }

  // No file is skipped without being looked for.
  claim Folder.look_up.calls.size == 1
  claim (result is :skipped(_)) == met_obstacle(list.leased)

  Outcome.swept(examine(folder, entry, list)) catch e {
    :skipped(match e {
      Obstacle(obstacle) => obstacle
      folders.LinkLeadsOut(_) => :link_leads_out
      queries.StrayAnswer(_) => :stray_answer
      io.Error(error) => :system_error(error.unquoted())
      glue.LibraryError(error) => :system_error(error.message)
    })
  }
}

spec fn was_found_safe_to_open(leased: Set<u64>) -> Bool {
  last Folder.look_up returned some(found)
    and found.kind is :file
    and not leased.has(u64.wrap(found.inode))
}

spec fn met_obstacle(leased: Set<u64>) -> Bool {
  not was_found_safe_to_open(leased)
    or Kernel.open failed _
    or queries.has_query_failed()
    or Kernel.stat failed _
}

// The file is open only for this one visit, since nobody can get a write lease on it meanwhile.
fn examine(folder: Folder, entry: Entry, list: LockList) -> Findings {
  claim if succeeds {
    queries.are_the_answers(result.locks) and queries.account_for_every_byte(result.locks)
  }

  claim if succeeds { queries.account_for_every_record(result.locks, entry.layout) }
  claim if succeeds { Kernel.find_lock never failed }
  claim before Folder.look_up(searched, name) { identical(searched, folder) and name == entry.name }
  claim before Kernel.open(_, _) { was_found_safe_to_open(list.leased) }

  stat = folder.look_up(entry.name) else fail Obstacle.missing

  // Merely opening a pipe or a device can affect whoever is using it.
  if stat.kind is not :file { fail Obstacle.not_a_file }
  if list.leased.has(u64.wrap(stat.inode)) { fail Obstacle.leased }

  file = folder.open(entry.name) catch e {
    if folder.was_replaced() { fail Obstacle.folder_replaced }
    fail e
  }

  locks = queries.find_locks(file, entry.layout)
  opened = file.stat()
  Findings {
    file: opened.id,
    file_size: opened.size,
    locks,
    is_flocked: list.flocked.has(opened.id.inode),
    waits: waits.waits_on(opened.id, locks, list.requests),
  }
}
