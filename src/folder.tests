import system { FakeDisk }
import unix { FakeProcess }
import ./policy { all_policies }

with Fs, Disk, FileInfo, FileControl = FakeDisk.new(), Process = FakeProcess.new()

test "a store remembers its policy, and has a log only if it needs one" {
  policy = each(all_policies)
  create("store", policy)
  expect open("store").policy == policy
  expect io.list_names("store")
    == if policy.forces and not policy.steals {
      ["data", "policy", "syncing", "table-a", "table-b"]
    } else {
      ["data", "log", "policy", "syncing"]
    }
}

test "a folder with files in it is left alone" {
  Fs.files["store/data"] = [1]
  expect create("store", all_policies[0]) fails _
  expect open("store") fails NotAStore {}
  expect io.read("store/data") == [1]
}

test "a store is opened by one run at a time" {
  create("store", all_policies[0])
  first = open("store")
  expect open("store") fails InUse {}
  _ = take first
  expect open("store") succeeds
}
