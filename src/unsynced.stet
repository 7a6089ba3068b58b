// The disk, for stores that are about to be thrown away. A kill leaves unsynced writes in the
// files, so a sync changes no outcome there, and a sweep would spend nearly all of its time in
// them.
import system { OpenFile }

pub data Unsynced {}

pub Unsynced is Disk {
  fn sync(self, _file: OpenFile, _whole: Bool) -> Disk.sync { :done }

  fn sync_yielding(self, _file: OpenFile, _whole: Bool) -> Disk.sync_yielding { :done }

  forward open,
    open_like,
    open_to_change,
    open_above,
    save_target,
    draft,
    draft_in_turn,
    draft_like,
    create_to_replace,
    publish,
    copy_range,
    read_at,
    read_at_yielding,
    write_at,
    resize,
    reserve,
    truncate_and_reopen,
    size,
    stat_file,
    lock,
    is_locked,
    sync_parent,
    unlink,
    keep_open,
    free_space,
    close,
    real_path
}
