// What other programs do to the files that the watcher reads. These run inside `on_host`.
import file_details
import io
import system
import server/scenarios { wait }

// How a new version gets under a file's name.
pub type Way =
  | overwriting   // The file is truncated and written, as by cp.
  | installing    // It's removed and written anew, as by install.
  | renaming      // It's written aside, and then renamed.
  | linking       // It's written aside, and then linked, as by some SFTP servers.
  | through_link  // It's linked while empty and then written aside, so no write to it is reported.

pub type Action =
  | waits
  | uploads(Way)
  | dies(Way)  // The upload stops just short of END.
  | uploads_and_holds_open
  | uploads_unreadable
  | removes
  | renames_aside
  | sets_mode(Int)
  | makes_folder(is_filled: Bool)
  | fills_folder
  | makes_symlink

// A drawn test lists the actions that it's about, and draws choices among them. It doesn't draw an
// Action with a `where`, since Stet then gives it few long or varied lists.
pub type Choice = u8

pub fn pick(actions: [Action], choice: Choice) -> Action { actions[Int(choice) % actions.size] }

// A drawn time, in milliseconds, for which things stay as they are.
pub type Stay = Int where 0 <= it <= 600

// What an action is done to, and with what.
pub data Target {
  path: Path,
  // The other name, for a rename or a link.
  aside: Path = "drop/.aside",
  // What an upload has before its END, and how long each line takes.
  lines: List<Text> = ["09:00 ARR LH1"],
  line_time: Duration = 100ms,
  // How long it waits, holds the file open, or leaves between closing a file and linking it.
  pause: Duration = 0s,
}

pub fn carry_out(action: Action, target: Target) {
  (path, aside) = (target.path, target.aside)
  match action {
    :waits => wait(target.pause)
    :uploads(way) => upload(way, target, target.lines + ["END"])
    :dies(way) => upload(way, target, target.lines)
    :uploads_and_holds_open | :uploads_unreadable => {
      writer = start_writing(path, target.lines + ["END"], target.line_time)
      if action is :uploads_unreadable { file_details.chmod(path, 0) } else { wait(target.pause) }
      writer.close()
    }
    :removes => io.remove_tree(path)
    :renames_aside => if "{path}" != "{aside}" and kind_at(path) is not none {
      io.remove_tree(aside)
      io.rename(path, aside)
    }
    :sets_mode(mode) => if kind_at(path) is some(:file) { file_details.chmod(path, mode) }
    :makes_folder(is_filled) => {
      io.remove_tree(path)
      io.make_folders(path)
      if is_filled { carry_out(:fills_folder, target) }
    }
    :fills_folder => if kind_at(path) is some(:folder) {
      io.make_folders("{path}/KL.txt")
      for name in ["AF.txt", "af.txt"] { io.save("{path}/{name}", "END\n") }
    }
    :makes_symlink => {
      io.remove_tree(path)
      file_details.make_symlink("BA.txt", path)
    }
  }
}

pub fn kind_at(path: Path) -> system.FileKind? { file_details.metadata(path, follow: false)?.kind }

fn upload(way: Way, target: Target, lines: [Text]) {
  (path, aside) = (target.path, target.aside)
  match way {
    :overwriting => write_lines(path, lines, target.line_time)
    :installing => {
      io.remove_tree(path)
      write_lines(path, lines, target.line_time)
    }
    :renaming => {
      write_lines(aside, lines, target.line_time)
      io.rename(aside, path)
    }
    :linking => {
      write_lines(aside, lines, target.line_time)
      wait(target.pause)
      link(aside, path)
      io.remove(aside)
    }
    :through_link => {
      write_lines(aside, [])
      link(aside, path)
      wait(1s)
      write_lines(aside, lines, target.line_time)
      wait(1s)
    }
  }
}

fn link(original: Path, path: Path) {
  io.remove(path)
  file_details.make_hard_link(original, path)
}

pub fn write_lines(path: Path, lines: [Text], line_time: Duration = 100ms) {
  start_writing(path, lines, line_time).close()
}

fn start_writing(path: Path, lines: [Text], line_time: Duration) -> io.File {
  writer = io.open_to_write(path)
  writer.resize(0)
  for line in lines {
    writer.add("{line}\n")
    if line_time > 0s { wait(line_time) }
  }

  writer
}
