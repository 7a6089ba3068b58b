import file_details
import system { FakeDisk }
import unix { FakeProcess }
import ./policy { all_policies, full_log, shadow_pages }
import ./store { Store }

with Fs, Disk, FileInfo, FileControl = FakeDisk.new(), Process = FakeProcess.new()

test "a store remembers its policy, and has a log only if it needs one" {
  policy = each(all_policies)
  create("store", policy)
  expect open("store").policy == policy
  expect io.list_names("store")
    == if policy.forces and not policy.steals {
      ["data", "policy", "syncing", "table-a", "table-b"]
    } else {
      ["data", "log", "policy", "syncing"]
    }
}

test "a folder with files in it is left alone" {
  Fs.files["store/data"] = [1]
  expect create("store", shadow_pages) fails _
  expect open("store") fails NotAStore {}
  expect io.read("store/data") == [1]
}

test "a store is opened by one run at a time" {
  create("store", shadow_pages)
  first = open("store")
  expect open("store") fails InUse {}
  _ = take first
  expect open("store") succeeds
}

// Makes the empty folder far/away/bank and links that lead there, with none of their names synced.
// Returns a name for that folder, and the test is run with each.
fn empty_bank() -> Path {
  for folder in ["far", "far/away", "far/away/bank", "near", "near/by"] {
    file_details.make_folder(system.any_path(folder), 0o777, durable: false)
  }

  file_details.make_symlink("/here/far/away/bank", "near/by/link")
  file_details.make_symlink("/here/far/away", "near/by/way")
  system.any_path(
    each(
      "far/away/bank",
      "far/away/bank/",
      "far/away/bank/.",
      "/here/far/away/bank",
      "near/../far/away/bank",
      "near/by/link",
      "near/by/link/",
      "near/by/link/.",
      "near/by/way/bank",
    )
  )
}

test "the store goes in the very folder that's named, however it's named" {
  (name, policy) = (empty_bank(), each(all_policies))
  inside = io.Folder.open_to_read("far/away/bank")
  create(name, policy)
  expect inside.list_names().size == files_for(policy).size + 1
  expect open(name).policy == policy
  expect open("far/away/bank").policy == policy
  expect file_details.link_target("near/by/link") == "/here/far/away/bank".bytes
}

test "a store that was created is there under its name after a power cut" {
  (empty, policy) = (empty_bank(), each(all_policies))
  given: Path = if each(true, false) { empty } else { "{empty}/missing" }
  create(given, policy)
  Disk.restart(each(0..4))
  expect Store.open(given, 1).policy() == policy
}

test "a folder that has anything in it is refused, and nothing there changes" {
  name = empty_bank()
  entry: Path = "far/away/bank/{each("data", "log", "policy", "table-a", "notes", ".hidden")}"
  match each("file", "folder", "link") {
    "file" => io.save(entry, "mine")
    "folder" => io.make_folders(entry)
    else => file_details.make_symlink("/here/nothing", entry)
  }

  changes = Disk.changes_tried
  expect create(name, each(all_policies)) fails _
  expect Disk.changes_tried == changes
}

test "a create that's cut short leaves the whole store, or none" {
  set_time_limit(120s)
  (policy, was_there, is_power_cut) = (each(all_policies), each(false, true), each(false, true))
  seed = each(0..3)
  Disk.garbles_torn_writes = true
  for changes in 0..1000 {
    io.remove_tree("store")
    if was_there { io.make_folders("store") }
    if is_power_cut { Disk.power_loss_after = changes } else { Fs.failing_changes = [changes] }
    has_succeeded = {
      create("store", policy)
      true
    } catch _ {
      false
    }

    has_struck = if is_power_cut { not has_succeeded } else { Fs.failing_changes.is_empty() }
    Fs.failing_changes = []
    if is_power_cut or seed > 0 { Disk.restart(seed) }
    found: Policy? = Store.open("store", 1).policy() catch NotAStore(_) { none }
    expect found == policy or (found is none and not has_succeeded)
    expect was_there or found == policy or not io.exists("store")
    if not has_struck { return }
  }

  panic("the store was never made")
}

test "a commit lasts, even if the create before it stopped short of its last syncs" {
  (policy, was_there) = (each(shadow_pages, full_log), each(false, true))
  for changes in 0..1000 {
    io.remove_tree("store")
    if was_there { file_details.make_folder("store", 0o777, durable: false) }
    Fs.failing_changes = [changes]
    create("store", policy) catch _ {}
    if not Fs.failing_changes.is_empty() { return }

    var opened = Store.open("store", 1) catch NotAStore(_) { continue }
    _ = opened.begin()
    opened.put("ann", "1")
    opened.commit()
    _ = take opened
    Disk.restart(0)
    var recovered = Store.open("store", 1)
    expect recovered.get("ann") == "1"
  }

  panic("the store was never made")
}
