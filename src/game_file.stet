// The file that a game is kept in, which only one running copy may have.
//
// That copy holds a lock on the file itself, so it ends when the copy does, and every name of the
// file shares it. A save puts a new file in the old one's place, so it locks that one first.
import io
import system { FsError }
import ./snapshot { Flaw, Snapshot }

pub type Trouble = in_use | replaced | flawed(Flaw) | disk(FsError)

pub fn Trouble.reason(self) -> Text {
  match self {
    :in_use => "another running copy is playing that game"
    :replaced => "another file has taken its place"
    :flawed(flaw) => flaw.reason
    :disk(:not_file) => "it isn't an ordinary file"  // The usual words don't fit on the screen.
    :disk(reason) => "{reason}"
  }
}

// `own` is all that a save may replace: what this copy opened or last saved, and any later save
// that it can't be sure has failed.
pub type GameFile {
  pub readonly path: Path,
  folder_to_make: Path?,
  held: io.File? = none,
  own: List<List<u8>> = [],
}

// The player's links are followed. The limits in package.stet keep one that's in the folder of
// games from leading out of it.
pub fn GameFile.new(path: Path, take folder_to_make: Path? = none) -> GameFile {
  GameFile { path: path.any_links(), folder_to_make }
}

// Takes the file for this copy, and returns its game, or none if there's no such file.
pub fn GameFile.open(edit self) -> Snapshot? fails Trouble {
  contents = try (@read() catch io.Error(e) { fail Trouble.disk(e.reason) })
  kept = snapshot.decode(contents) catch flaw { fail Trouble.flawed(flaw) }
  @own = [contents]
  kept
}

// Whatever happens meanwhile, the file is left with its old contents or the new ones.
pub fn GameFile.save(edit self, contents: [u8]) fails Trouble {
  {
    found = @read()
    if found is some(other) and not @own.has(other) { fail Trouble.replaced }
    if found is none and @folder_to_make is some(folder) { io.make_private_folders(folder) }

    // A link stays, and the file that it leads to is replaced. The limits still apply to that.
    target = if Disk.save_target(@path) is :other(name) { system.any_path(name) } else { @path }
    if found != contents { @replace(target, contents, is_new: found is none) }
    io.sync_parent(target)
    @own = [contents]
  } catch io.Error(e) {
    fail Trouble.disk(e.reason)
  }
}

// Locks whichever file has the name now, and reads it. One that doesn't begin as a game may be
// huge, so that's only read as far as its heading.
fn GameFile.read(edit self) -> List<u8>? {
  if @path.display().ends_with("/") { fail io.error(@path, :is_folder) }

  // Another copy may save between the open and the lock, so look again once it's held.
  while io.stat(@path) is some(named) {
    if @held is some(file) and file.stat().is_same_file(named) {
      start = file.read_exact(0, snapshot.heading.size) else []
      return if start == snapshot.heading.bytes { file.read_all() } else { start }
    }

    if named.kind is :folder { fail io.error(@path, :is_folder) }
    if named.kind is not :file { fail io.error(@path, :not_file) }
    file = match Disk.open(:path(@path), :manage, :default) {
      :ok(handle) => io.File.of(handle, @path.display())
      :failed(reason) => fail io.error(@path, reason)
    }

    lock(file)
    @held = file
  }

  none
}

// This is `io.save`, except that the new file is locked before it has the name, and stays open.
fn GameFile.replace(edit self, target: Path, contents: [u8], is_new: Bool) {
  name = target.name() else fail io.error(target, :is_folder)
  folder = match FileInfo.open_parent(target, :manage) {
    :ok(handle) => handle
    :failed(reason) => fail io.error(target, reason)
  }

  draft = match Disk.draft(folder, name.bytes, if is_new { :nothing } else { :writable }, 0o666) {
    :ok(handle) => io.File.of(handle, target.display())
    :failed(:exists | :busy) => fail Trouble.in_use
    :failed(reason) => fail io.error(target, reason)
  }

  @publish(draft, contents) catch e {
    _ = Disk.unlink(draft.handle)  // If this fails too, the next save removes it.
    fail e
  }

  @held = draft
}

fn GameFile.publish(edit self, draft: io.File, contents: [u8]) {
  // No other copy can take the new file, and a power cut can't leave only a part of it.
  claim before Disk.publish(_, _, _) { io.File.lock returned _ and io.File.sync returned _ }

  lock(draft)
  draft.add(contents)
  draft.sync()
  @own.push(contents)
  match Disk.publish(draft.handle, even_if_canceled: true, stays_open: true) {
    :done => {}
    :failed(:exists) => fail Trouble.replaced
    :failed(reason) => fail draft.error(reason)
    :timed_out | :canceled | :malformed => fail draft.error(:busy)
  }
}

fn lock(file: io.File) {
  file.lock(wait: 0s) catch io.Error { reason: :busy, .. } { fail Trouble.in_use }
}
