// Tells whether a link leads out of its folder, without leaving the folder. The runtime won't
// follow such a link, but it fails just as for a lack of permission, and prints advice for
// programmers. So this has to come first, and to go by the same rules.
import file_details
import io
import system
import ./kernel { WorkingFolder }

// Linux takes any more for a loop.
const max_links = 40

// This is false for a link that's broken before it gets out, as by a loop or a missing name.
pub fn leads_out(folder: Path, name: Str) -> Bool {
  // `walked` has the names that lead from the folder to the place reached so far, without links.
  // `remaining` has the names that are still to be followed, with the next one last.
  var walked = List<Text>(), remaining: List<Text> = [name], links = 0
  while remaining.pop() is some(step) {
    if step == ".." {
      if walked.pop() is none { return true }
      continue
    }

    walked.push(step)
    path = folder.inside(walked.join("/")) else panic("these are all plain names")
    match file_details.metadata(path, follow: false)?.kind {
      some(:folder) => {}
      some(:link) if links < max_links => {
        target = system.decode_file_name(file_details.link_target(path))
        var steps = steps_of(target)
        _ = walked.pop()
        if target.starts_with("/") {
          steps = steps_below(folder, steps) else return true
          walked.clear()
        }

        remaining.append(steps.reversed())
        links += 1
      }
      else => return false
    }
  }

  false
}

fn steps_of(path: Str) -> List<Text> {
  path.split('/').filter(step => step is not "" | ".").map(step => copy step)
}

// A full path is in the folder only if it begins with the folder's path, as given or as it really
// is.
fn steps_below(folder: Path, steps: [Text]) -> List<Text>? {
  after(steps, full_path(folder)) else after(steps, io.real_path(folder))
}

fn after(steps: [Text], prefix: Str) -> List<Text>? {
  first = steps_of(prefix)
  if steps.first_items(first.size) == first { copy steps[first.size..] } else { none }
}

fn full_path(folder: Path) -> Text {
  given = folder.encoded()
  if given.starts_with("/") { return given }
  "{system.decode_file_name(WorkingFolder.working_path())}/{given}"
}
