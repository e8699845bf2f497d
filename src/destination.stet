// Compares lamps with their copies in DEST, and saves them there.
import io
import ./ledger { Status }
import ./links
import ./originals { MayBeOriginal, is_replaceable }
import ./source { File, Source, folder_of }

pub type Destination {
  pub readonly path: Path,
  pub readonly is_dry_run: Bool,
  stale_tilts: Set<Text>,  // those that were found missing or different, even if they're saved now
}

pub fn Destination.new(path: Path, is_dry_run: Bool) -> Destination {
  Destination { path, is_dry_run, stale_tilts: Set() }
}

// The file has been saved, or else read and found to have these very bytes.
spec fn is_in_place(file: File) -> Bool {
  (any io.Folder.save(_, path, data) returned _ { path == file.path and data == file.contents })
    or any io.Folder.read(_, path) returned held { path == file.path and held == file.contents }
}

// DEST was found to be missing, or else this path was, or a folder above it.
spec fn is_vacant(path: Str) -> Bool {
  (any io.Folder.open_to_read(_) failed e { e.reason is :missing })
    or any io.Folder.stat(_, asked) returned none {
      asked == path or (path.get(asked.size) == '/' and path.bytes[..asked.size] == asked.bytes)
    }
}

// The lamp's place has been looked at, and nothing that may be an original would be lost there.
spec fn has_room_for(lamp: File) -> Bool {
  is_vacant(lamp.path) or any io.Folder.read(_, path) returned held {
    path == lamp.path and (held == lamp.contents or is_replaceable(held))
  }
}

pub fn Destination.update(edit self, source: Source, lamp: File, tilt: File?) -> Status {
  // It saves just these two files, and never the lamp without its tilt file.
  claim before io.Folder.save(_, path, data) {
    (tilt is some(file) and path == file.path and data == file.contents)
      or (path == lamp.path
        and data == lamp.contents
        and if tilt is some(needed) { is_in_place(needed) })
  }

  claim if succeeds and result is :written | :current {
    is_in_place(lamp) and if tilt is some(file) { is_in_place(file) }
  }

  // What may be an original stops the lamp and its tilt file, and a dry run says so too.
  claim before io.Folder.save(_, _, _) { has_room_for(lamp) }
  claim if succeeds { has_room_for(lamp) }

  // DEST is the only folder that's opened, and a dry run changes nothing in it.
  claim before io.Folder.open_to_read(path) { path == old @path }
  claim before io.Folder.open_or_create(path) { path == old @path and not old @is_dry_run }
  claim if old @is_dry_run {
    io.Folder.make_folders never called and io.Folder.save never called
  }

  claim never uses files except [
    files.read,
    io.Folder.open_or_create,
    io.Folder.make_folders,
    io.Folder.save,
    io.Folder.sync_all,
  ]

  has_lamp = @holds_lamp(source, lamp)
  var has_tilt = true, had_tilt = true
  if tilt is some(file) {
    has_tilt = @holds_tilt(source, file)
    if not has_tilt { @stale_tilts.add(file.path) }
    had_tilt = not @stale_tilts.has(file.path)
  }

  is_current = has_lamp and had_tilt
  if @is_dry_run {
    return if is_current { :current } else { :planned }
  }

  // No folder can be made through such a link, and trying would print advice about package.stet.
  if links.dangles(@path) { fail io.error(@path, :missing) }

  folder = io.Folder.open_or_create(@path)
  parent = folder_of(lamp.path)
  if not is_current and not parent.is_empty() { folder.make_folders(parent) }

  // The tilt file is made durable first, so that no crash leaves the lamp without it.
  if tilt is some(file) { make_durable(folder, file, has_tilt) }
  make_durable(folder, lamp, has_lamp)
  if is_current { :current } else { :written }
}

// A file that's already there may have been left unsynced, as by a run that was killed.
fn make_durable(folder: io.Folder, file: File, is_there: Bool) {
  if is_there {
    folder.sync_all([file.path, folder_of(file.path)])
  } else {
    folder.save(file.path, file.contents)
  }
}

// Says whether DEST has this lamp already. Fails if what's there instead has to stay.
fn Destination.holds_lamp(self, source: Source, lamp: File) -> Bool {
  (folder, older) = @look(source, lamp.path) else return false
  held = folder.read(lamp.path) catch e {
    if older.kind is :file { fail MayBeOriginal.unreadable(e) }
    fail e
  }

  if held == lamp.contents { return true }
  if not is_replaceable(held) { fail MayBeOriginal.untidy(folder.name_of(lamp.path)) }
  false
}

// Says whether DEST has this tilt file already. Fails if anything but a plain file is there.
fn Destination.holds_tilt(self, source: Source, tilt: File) -> Bool {
  (folder, older) = @look(source, tilt.path) else return false
  if older.kind is :file and older.size != tilt.contents.size { return false }

  // A copy that can't be read may still be replaced.
  (folder.read(tilt.path) == tilt.contents) catch io.Error { reason: :denied, .. } { false }
}

// Returns DEST and what it has at this path, if anything. Fails if the way there is blocked.
fn Destination.look(self, source: Source, path: Str) -> (io.Folder, io.Stat)? {
  folder = io.Folder.open_to_read(@path) catch io.Error { reason: :missing, .. } { return none }
  for at, byte in path.bytes {
    if byte != '/' { continue }
    above = path[..at]
    found = try folder.stat(above)
    if found.kind is :link { fail folder.error(above, :link) }
    if found.kind is not :folder { fail folder.error(above, :not_folder) }

    // A mount can put one of SOURCE's folders below DEST.
    if source.has_folder(found) { fail folder.error(above, :denied) }
  }

  older = try folder.stat(path)
  (folder, older)
}
