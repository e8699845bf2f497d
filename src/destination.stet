// Compares lamps with their copies in DEST, and saves them there.
import io
import ./ledger { Status }
import ./links
import ./originals { MayBeOriginal, is_replaceable }
import ./source { File, Source, folder_in_library }

pub type Destination {
  pub readonly path: Path,
  pub readonly is_dry_run: Bool,
  stale_tilts: Set<Text>,  // those that were found missing or different, even if they're saved now
}

pub fn Destination.new(path: Path, is_dry_run: Bool) -> Destination {
  Destination { path, is_dry_run, stale_tilts: Set() }
}

// How DEST's copy of a file compares with the one to be saved.
type State =
  | current    // it was already right when the run began
  | refreshed  // it's right now, since it was saved for an earlier lamp that shares it
  | stale      // it's missing or different

data Compared { file: read File, state: State }

// The file has been saved, or else read and found to have these very bytes.
spec fn is_in_place(file: File) -> Bool {
  (any io.Folder.save(_, path, data) returned _ { path == file.path and data == file.contents })
    or any io.Folder.read(_, path) returned held { path == file.path and held == file.contents }
}

// DEST was found to be missing, or else this path was, or a folder above it.
spec fn is_vacant(path: Str) -> Bool {
  (any io.Folder.open_to_read(_) failed e { e.reason is :missing })
    or any io.Folder.stat(_, asked) returned none {
      asked == path or (path.get(asked.size) == '/' and path.bytes[..asked.size] == asked.bytes)
    }
}

// The lamp's place has been looked at, and nothing that may be an original would be lost there.
spec fn has_room_for(lamp: File) -> Bool {
  is_vacant(lamp.path) or any io.Folder.read(_, path) returned held {
    path == lamp.path and (held == lamp.contents or is_replaceable(held))
  }
}

pub fn Destination.update(edit self, source: Source, lamp: File, tilt: File?) -> Status {
  // It saves just these two files, and never the lamp without its tilt file.
  claim before io.Folder.save(_, path, data) {
    (tilt is some(file) and path == file.path and data == file.contents)
      or (path == lamp.path
        and data == lamp.contents
        and if tilt is some(needed) { is_in_place(needed) })
  }

  claim if succeeds and result is :written | :current {
    is_in_place(lamp) and if tilt is some(file) { is_in_place(file) }
  }

  // What may be an original stops the lamp and its tilt file, and a dry run says so too.
  claim before io.Folder.save(_, _, _) { has_room_for(lamp) }
  claim if succeeds { has_room_for(lamp) }

  // DEST is the only folder that's opened, and a dry run changes nothing in it.
  claim before io.Folder.open_to_read(path) { path == old @path }
  claim before io.Folder.open_or_create(path) { path == old @path and not old @is_dry_run }
  claim if old @is_dry_run {
    io.Folder.make_folders never called and io.Folder.save never called
  }

  claim never uses files except [
    files.read,
    io.Folder.open_or_create,
    io.Folder.make_folders,
    io.Folder.save,
    io.Folder.sync_all,
  ]

  found_lamp = @compare_lamp(source, lamp)
  found_tilt: Compared? = if tilt is some(file) { @compare_tilt(source, file) } else { none }
  if not @is_dry_run { @save(found_lamp, found_tilt) }
  status(are_current(found_lamp, found_tilt), @is_dry_run)
}

table status(was_current: Bool, is_dry_run: Bool) -> Status {
  true  | _     => :current
  false | true  => :planned
  false | false => :written
}

fn are_current(lamp: Compared, tilt: Compared?) -> Bool {
  lamp.state is :current and (tilt is none or tilt?.state == :current)
}

fn Destination.save(self, lamp: Compared, tilt: Compared?) {
  folder = @open_or_create()
  parent = folder_in_library(lamp.file.path)
  if not are_current(lamp, tilt) and not parent.is_empty() { folder.make_folders(parent) }

  // The tilt file is made durable first, so that no crash leaves the lamp without it.
  if tilt is some(found) { make_durable(folder, found) }
  make_durable(folder, lamp)
}

fn Destination.open_or_create(self) -> io.Folder {
  // No folder can be made through such a link, and trying would print advice about package.stet.
  if links.dangles(@path) { fail io.error(@path, :missing) }
  io.Folder.open_or_create(@path)
}

// A file that's already there may have been left unsynced, as by a run that was killed.
fn make_durable(folder: io.Folder, found: Compared) {
  path = found.file.path
  match found.state {
    :stale => folder.save(path, found.file.contents)
    :current | :refreshed => folder.sync_all([path, folder_in_library(path)])
  }
}

fn Destination.compare_lamp(self, source: Source, lamp: File) -> Compared {
  from lamp

  Compared { file: lamp, state: if @holds_lamp(source, lamp) { :current } else { :stale } }
}

// A tilt file that was stale counts for every lamp that shares it, and not just the first.
fn Destination.compare_tilt(edit self, source: Source, tilt: File) -> Compared {
  from tilt

  if not @holds_tilt(source, tilt) {
    @stale_tilts.add(tilt.path)
    return Compared { file: tilt, state: :stale }
  }

  Compared { file: tilt, state: if @stale_tilts.has(tilt.path) { :refreshed } else { :current } }
}

// Says whether DEST has this lamp already. Fails if what's there instead has to stay.
fn Destination.holds_lamp(self, source: Source, lamp: File) -> Bool {
  (folder, older) = @find_existing(source, lamp.path) else return false
  held = folder.read(lamp.path) catch e {
    if older.kind is :file { fail MayBeOriginal.unreadable(e) }
    fail e
  }

  if held == lamp.contents { return true }
  if not is_replaceable(held) { fail MayBeOriginal.untidy(folder.name_of(lamp.path)) }
  false
}

// Says whether DEST has this tilt file already. Fails if anything but a plain file is there.
fn Destination.holds_tilt(self, source: Source, tilt: File) -> Bool {
  (folder, older) = @find_existing(source, tilt.path) else return false
  if older.kind is :file and older.size != tilt.contents.size { return false }

  // A copy that can't be read may still be replaced.
  (folder.read(tilt.path) == tilt.contents) catch io.Error { reason: :denied, .. } { false }
}

// Returns DEST and what it has at this path, if anything. Fails if the way there is blocked.
fn Destination.find_existing(self, source: Source, path: Str) -> (io.Folder, io.Stat)? {
  folder = io.Folder.open_to_read(@path) catch io.Error { reason: :missing, .. } { return none }
  for at, byte in path.bytes {
    if byte != '/' { continue }
    above = path[..at]
    found = try folder.stat(above)
    if found.kind is :link { fail folder.error(above, :link) }
    if found.kind is not :folder { fail folder.error(above, :not_folder) }

    // A mount can put one of SOURCE's folders below DEST.
    if source.has_folder(found) { fail folder.error(above, :denied) }
  }

  older = try folder.stat(path)
  (folder, older)
}
